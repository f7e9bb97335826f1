// What a helper should know before they begin.
import ./erasing { Erase }

pub view About() {
  <details>
    <summary>"For family and helpers"</summary>
    <ul>
      <li>
        <b>"A practice comes first."</b>
        " Four questions with known answers show how well the taps are working today. It lasts 12 hours, and its scores go on the request. It doesn't test anyone's right to decide."
      </li>
      <li>
        <b>"Please don't prompt."</b>
        " Don't hint, point or correct, even in the practice. A miss is useful, since it makes the form take more care."
      </li>
      <li>
        <b>"Each need is asked twice."</b>
        " Aphasia can turn a no into a yes, so an answer is firm only when it's given again, in other words and with the choices swapped."
      </li>
      <li>
        <b>"After a miss, “on my own” takes four answers."</b>
        " Two could agree by chance, so all four have to agree before help is turned down. Asking for help still takes two."
      </li>
      <li>
        <b>"Mixed answers are not a no."</b>
        " The form tries another style of question. If that doesn't settle it, the request asks for a talk."
      </li>
      <li>
        <b>"Let them choose."</b>
        " You may read a question out. To say what you think, answer as a helper, and it's shown under your name."
      </li>
      <li>
        <b>"Copy short is for a text message."</b>
        " It copies five lines, with the help that's firmly wanted. A line that lists help also names the topic's needs that aren't settled, and those are not a no. Helpers' answers and notes are in the full request."
      </li>
      <li>
        <b>"Nothing is sent."</b>
        " The answers stay in this browser. Print or copy the request, and give it to whoever arranges support."
      </li>
    </ul>
    <p>"This form isn't a clinical assessment, and two answers can agree by chance."</p>
    <Erase/>
  </details>
}
