// How a statement looks, wherever it's shown.
import ./saved
import ./stage { Words }
import ./statements { Statement }
import ./symbols/choices { PaceSymbol, QuestionMark, WishSymbol }
import ./symbols/subjects { NeedSymbol, TopicSymbol }
import ./wording { footing, stating }

// What the statement is about, and then what it says of that.
pub view StatementSymbols(statement: Statement) {
  <span class="pair">
    match statement {
      :own(need, standing) => {
        <NeedSymbol need={need}/>
        if standing is :firm(wish) { <WishSymbol wish={wish}/> } else { <QuestionMark/> }
      }
      :pace(topic, pace) => {
        <TopicSymbol topic={topic}/>
        <PaceSymbol pace={pace}/>
      }
      :advice(advice) => {
        <NeedSymbol need={advice.need}/>
        <WishSymbol wish={advice.wish}/>
      }
    }
  </span>
}

pub table tone(statement: Statement) -> Literal {
  :own(_, :firm(_)) => "tone-firm"
  :own(_, _)        => "tone-open"
  :pace(_, _)       => "tone-once"
  :advice(_)        => "tone-helper"
}

pub view Line(statement: Statement, remarks: [Text] = [], children: view()) {
  <li class="line {tone(statement)}">
    <StatementSymbols statement={statement}/>
    <div class="words">
      <p class="says"><Words phrase={stating(statement)}/></p>
      <p class="footing">{footing(saved.form.own, statement)}</p>
      if not remarks.is_empty() { <p class="remarks">{remarks.join(" ")}</p> }
    </div>
    children()
  </li>
}
