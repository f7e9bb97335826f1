stet 56 sha384:658c0ceddce032c2ec93ad0d6c2df790ca35b82e3f3ce2910de0543e517042ed50e513aa28f6096ac7d51be6bb79e9c1

// The sites that the page may load from or send to. It checks each address against this as it runs (stet doc NEEDS, Pages).
limits site
  may connect to self

  // The answers stay in the browser.
  nobody may use Http, Dom.load

  // A voice may send its words away, so all speech goes through the one module that picks it.
  only site/src/voice may use Media

  // Steps are taken only in a sitting, and a sitting begins only where someone says who they are.
  only site/src/sitting may use site/src/saved.apply
  only site/src/screens/who may use site/src/sitting.begin_as_me, site/src/sitting.begin_as_helper

  // Firm help goes only when the person asks twice, and this is the second question.
  only site/src/screens/withdrawing may use site/src/sitting.withdraw_help

  // Erasing has to be asked twice, which this screen does.
  only site/src/screens/erasing may use site/src/saved.erase

ui site/
