// A drawing for each topic and each need.
import ../needs { Need, Topic }
import ./drawing { Bust, Drawing, Figure, Receiver }

pub view TopicSymbol(topic: Topic) {
  <Drawing>
    match topic {
      :shopping => <Trolley/>
      :calls => <Call/>
      :outings => <OpenDoor/>
    }
  </Drawing>
}

pub view NeedSymbol(need: Need) {
  <Drawing>
    match need {
      :food => <Basket/>
      :bags => <Bags/>
      :paying => <Money/>
      :doctor => <Doctor/>
      :family => <Family/>
      :ringing => <RingingPhone/>
      :bus => <Bus/>
      :walk => <Walk/>
      :friends => <Tea/>
    }
  </Drawing>
}

view Trolley() {
  <rect class="paint-white" x="42" y="16" width="20" height="32" rx="3"/>
  <circle class="paint-red" cx="76" cy="34" r="12"/>
  <circle class="paint-green" cx="95" cy="36" r="10"/>
  <path class="paint-yellow" d="M28 40h82l-10 38H38z"/>
  <path class="fine" d="M50 40l4 38M69 40v38M89 40l-5 38M33 59h72"/>
  <path d="M8 24h15l18 66h58"/>
  <circle class="paint-white" cx="48" cy="102" r="8"/>
  <circle class="paint-white" cx="91" cy="102" r="8"/>
}

view Call() {
  <g transform="translate(53 68) scale(1.45)"><Receiver shirt={:red}/></g>
  <path d="M68 42q10 2 12 12M70 27q22 3 25 25M72 12q34 4 38 38"/>
}

view OpenDoor() {
  <rect class="paint-sky" x="40" y="10" width="62" height="94"/>
  <circle class="paint-yellow" cx="82" cy="36" r="11"/>
  <path class="paint-green" d="M40 78q30-20 62-4v30H40z"/>
  <path class="paint-white" d="M62 104q14-12 12-35 18 16 16 35z"/>
  <path class="paint-red" d="M40 10L14 20v94l26-10z"/>
  <path d="M22 66v3M102 104h10"/>
}

view Basket() {
  <g transform="rotate(-16 36 60)">
    <rect class="paint-yellow" x="27" y="12" width="18" height="60" rx="9"/>
    <path class="fine" d="M32 28l8-4M32 39l8-4M32 50l8-4"/>
  </g>
  <path class="paint-white" d="M50 62V30l6-13h16l6 13v32z"/>
  <path class="paint-sky" d="M50 30h28v14H50z"/>
  <circle class="paint-red" cx="92" cy="50" r="14"/>
  <path class="paint-green fine" d="M92 36q0-11 11-11 0 11-11 11z"/>
  <path class="paint-wood" d="M15 66h90l-10 40H25z"/>
  <rect class="paint-wood" x="9" y="59" width="102" height="12" rx="6"/>
  <path class="fine" d="M38 80l2 17M53 80v17M67 80v17M82 80l-2 17"/>
}

view Bags() {
  <Figure x={60} y={111} shirt={:me} arms="M-12 -64l-24 20M12 -64l24 20"/>
  <path class="fine" d="M15 79q9-24 18 0M87 79q9-24 18 0"/>
  <path class="paint-yellow" d="M8 77h32l3 34H5z"/>
  <path class="paint-red" d="M80 77h32l3 34H77z"/>
}

view Money() {
  <g transform="rotate(-10 54 48)">
    <rect class="paint-green" x="9" y="24" width="92" height="52" rx="5"/>
    <circle class="paint-white" cx="55" cy="50" r="15"/>
    <path class="fine" d="M51 46l5-4v16M20 50h8M82 50h8"/>
  </g>
  <circle class="paint-yellow" cx="56" cy="94" r="15"/>
  <circle class="fine" cx="56" cy="94" r="8"/>
  <circle class="paint-yellow" cx="88" cy="86" r="21"/>
  <circle class="fine" cx="88" cy="86" r="13"/>
}

view Doctor() {
  <Bust x={46} y={110} shirt={:white} scale={1.6}/>
  <path class="fine" d="M31 65q-6 20 2 26M61 65q4 8 3 13"/>
  <circle class="paint-sky fine" cx="35" cy="95" r="6"/>
  <path class="paint-red fine" d="M60 83h8v6h6v8h-6v6h-8v-6h-6v-8h6z"/>
  <PhoneBadge/>
}

view Family() {
  <Bust x={28} y={98} shirt={:red}/>
  <Bust x={78} y={110} shirt={:yellow}/>
  <Bust x={48} y={112} shirt={:white} scale={0.7}/>
  <path class="paint-red fine" d="M52 38C30 24 44 8 52 20c8-12 22 4 0 18z"/>
  <PhoneBadge/>
}

view PhoneBadge() {
  <circle class="paint-green" cx="96" cy="25" r="20"/>
  <g transform="translate(96 25) scale(.42)"><Receiver shirt={:white}/></g>
}

view RingingPhone() {
  <path class="paint-red" d="M42 58h36q22 14 24 46H18q2-32 24-46z"/>
  <path
    class="paint-red"
    d="M14 56q0-24 46-24t46 24q0 4-4 4H88q-4 0-5-4l-1-8q-22-5-44 0l-1 8q-1 4-5 4H18q-4 0-4-4z"
  />
  <circle class="paint-white" cx="60" cy="82" r="14"/>
  <circle class="fine" cx="60" cy="82" r="5"/>
  <path d="M60 8v13M34 12l5 12M86 12l-5 12M11 23l9 9M109 23l-9 9"/>
}

view Bus() {
  <path class="paint-yellow" d="M6 38q0-10 10-10h84q10 0 12 12l2 22v26H6z"/>
  <path class="paint-sky" d="M15 39h20v20H15zM43 39h20v20H43zM97 39h14l3 23H97z"/>
  <path class="paint-white" d="M71 39h18v49H71z"/>
  <path class="fine" d="M80 39v49M6 69h65"/>
  <circle class="paint-white" cx="30" cy="89" r="10"/>
  <circle class="paint-white" cx="101" cy="89" r="10"/>
}

view Walk() {
  <path class="paint-wood" d="M89 56h9v55h-9z"/>
  <path class="paint-green" d="M80 66a13 13 0 0 1-4-24 18 20 0 1 1 34 0 13 13 0 0 1-4 24z"/>
  <Figure
    x={40}
    y={111}
    shirt={:me}
    arms="M-10 -64l-13 12-3 12M10 -64l10 16 10 4"
    legs="M-4 -34l-6 18-12 14M4 -34l11 16 4 18"
  />
  <path d="M6 113h108"/>
}

view Tea() {
  <Bust x={30} y={80} shirt={:me}/>
  <Bust x={90} y={80} shirt={:yellow}/>
  <path d="M22 90v22M98 90v22"/>
  <rect class="paint-wood" x="4" y="80" width="112" height="10" rx="4"/>
  <path
    class="paint-white fine"
    d="M38 64h17v10q0 6-6 6h-5q-6 0-6-6zM65 64h17v10q0 6-6 6h-5q-6 0-6-6z"
  />
  <path class="fine" d="M60 54q-5-5 0-10t0-10"/>
}
