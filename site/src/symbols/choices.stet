// The drawings on the choices, and the signs that the other screens share.
import ../needs { Need, Pace }
import ../practice { Drill }
import ../questions { Side, Way, Wish }
import ./drawing { Bust, Drawing, Figure, Shirt }
import ./subjects { NeedSymbol }

pub view ChoiceSymbol(need: Need, way: Way, wish: Wish, is_chosen: Bool) {
  match way {
    :yes_or_no => if wish == :help { <Tick/> } else { <Cross/> }
    :pictures | :sentence => <WishSymbol wish={wish}/>
    :sorting => <SortingBox need={need} wish={wish} is_filled={is_chosen}/>
    :who => if wish == :help { <Together/> } else { <Portrait shirt={:me}/> }
  }
}

// What a practice question shows. Where the choices are pictures, another would give the answer
// away.
pub view DrillSymbol(drill: Drill) {
  match drill {
    :is_bus => <NeedSymbol need={:bus}/>
    :is_food => <NeedSymbol need={:ringing}/>
    :eat | :ride => {}
  }
}

pub view DrillChoiceSymbol(drill: Drill, side: Side) {
  match drill {
    :is_bus | :is_food => if side == :first { <Tick/> } else { <Cross/> }
    :eat => <NeedSymbol need={if side == :first { :paying } else { :food }}/>
    :ride => <NeedSymbol need={if side == :first { :bus } else { :ringing }}/>
  }
}

pub view WishSymbol(wish: Wish) {
  <Drawing>
    if wish == :help {
      <Figure x={33} y={112} shirt={:me} arms="M-12 -64l-11 26M12 -64l15 22"/>
      <Figure x={87} y={112} shirt={:helper} arms="M-12 -64l-15 22M12 -64l11 26"/>
    } else {
      <Figure x={60} y={112} shirt={:me} arms="M-12 -64l-15 14 13 11M12 -64l15 14-13 11"/>
    }
  </Drawing>
}

pub view Portrait(shirt: Shirt) {
  <Drawing><Bust x={60} y={106} shirt={shirt} scale={1.55}/></Drawing>
}

pub view Together() {
  <Drawing>
    <Bust x={86} y={96} shirt={:helper} scale={1.2}/>
    <Bust x={36} y={102} shirt={:me} scale={1.2}/>
  </Drawing>
}

// The need's picture drops into the box that's chosen.
view SortingBox(need: Need, wish: Wish, is_filled: Bool) {
  <span class="sorting-box">
    if is_filled { <span class="sorted"><NeedSymbol need={need}/></span> }
    <Drawing>
      <path class="paint-wood" d="M12 46L2 32M108 46l10-14M12 46h96v68H12z"/>
      if wish == :help {
        <Bust x={78} y={106} shirt={:helper} scale={0.8}/>
        <Bust x={42} y={106} shirt={:me} scale={0.8}/>
      } else {
        <Bust x={60} y={106} shirt={:me} scale={0.8}/>
      }
    </Drawing>
  </span>
}

pub view PaceSymbol(pace: Pace) {
  if pace == :unsure { <QuestionMark/> } else { <Week pace={pace}/> }
}

// A calendar of seven days, with those that have help filled in.
view Week(pace: Pace) {
  <Drawing>
    <rect class="paint-white" x="6" y="20" width="108" height="86" rx="9"/>
    <path class="paint-red" d="M6 42V29q0-9 9-9h90q9 0 9 9v13z"/>
    <path d="M32 12v16M88 12v16"/>
    for day in 0..7 {
      has_help = pace == :daily or day == 0 or (pace == :some_days and day is 2 | 5)
      <circle
        class="fine"
        class.paint-helper={has_help}
        cx={24 + day % 4 * 24}
        cy={61 + day / 4 * 26}
        r="9"
      />
    }
  </Drawing>
}

pub view Tick() {
  <Drawing>
    <circle class="paint-green" cx="60" cy="60" r="48"/>
    <path class="paint-white" d="M30 63l10-10 12 12 29-29 10 10-39 39z"/>
  </Drawing>
}

pub view Cross() {
  <Drawing>
    <circle class="paint-red" cx="60" cy="60" r="48"/>
    <path
      class="paint-white"
      transform="rotate(45 60 60)"
      d="M53 30h14v23h23v14H67v23H53V67H30V53h23z"
    />
  </Drawing>
}

pub view QuestionMark() {
  <Drawing>
    <circle class="paint-yellow" cx="60" cy="60" r="48"/>
    <path stroke-width="10" d="M44 47q1-16 17-16t16 14q0 9-9 14t-8 12M60 88v1"/>
  </Drawing>
}

pub view TurnBack() {
  <Drawing>
    <circle class="paint-sky" cx="60" cy="60" r="48"/>
    <path
      class="paint-white"
      d="M28 50l24-20v13h14a22 22 0 0 1 0 44H48V74h18a9 9 0 0 0 0-18H52v14z"
    />
  </Drawing>
}

pub view Letter() {
  <Drawing>
    <path class="paint-white" d="M22 8h56l20 20v84H22z"/>
    <path class="paint-sky" d="M78 8v20h20z"/>
    for y in [46, 68, 90] {
      <circle class="paint-me fine" cx="39" cy={y} r="6"/>
      <path d="M53 {y}h31"/>
    }
  </Drawing>
}

pub view Cup() {
  <Drawing>
    <path class="limb" d="M88 60h6a13 13 0 0 1 0 26H82"/>
    <path class="paint-me" d="M20 50h70v22q0 30-30 30H50q-30 0-30-30z"/>
    <path class="paint-white" d="M8 102h96q-4 10-16 10H24q-12 0-16-10z"/>
    <path d="M40 38q-7-7 0-14t0-14M56 38q-7-7 0-14t0-14M72 38q-7-7 0-14t0-14"/>
  </Drawing>
}
