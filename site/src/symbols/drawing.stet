// The frame that every symbol is drawn in, and the parts that several of them share.

// A symbol always has words beside it, so screen readers skip it.
pub view Drawing(children: view()) {
  <svg class="symbol" viewBox="0 0 120 120" aria-hidden="true">children()</svg>
}

// The person is always in teal, and a helper is always in purple.
pub type Shirt = me | helper | red | yellow | white

// A head and shoulders, which stands on the point (x, y).
pub view Bust(x: Int, y: Int, shirt: Shirt, scale: F64 = 1.0) {
  <g transform="translate({x} {y}) scale({scale})">
    <path class="paint-{shirt.name}" d="M-24 0v-8a24 22 0 0 1 48 0v8z"/>
    <g transform="translate(0 -44)"><Head/></g>
  </g>
}

pub view Head() {
  <circle class="paint-skin" r="15"/>
  <path class="fine" d="M-5 5q5 5 10 0"/>
  <path d="M-5 -3v.5M5 -3v.5"/>
}

// A whole person, who stands on the point (x, y). `arms` is a path from the shoulders at (0, -62).
pub view Figure(x: Int, y: Int, shirt: Shirt, arms: Literal, legs: Literal = "M-7 -34V0M7 -34V0") {
  <g transform="translate({x} {y})">
    <path class="limb" d={legs}/>
    <path class="limb" d={arms}/>
    <rect class="paint-{shirt.name}" x="-14" y="-72" width="28" height="42" rx="11"/>
    <g transform="translate(0 -87) scale(.9)"><Head/></g>
  </g>
}

// A telephone receiver, which is 60 wide and is centered on the origin.
pub view Receiver(shirt: Shirt) {
  <path
    class="paint-{shirt.name}"
    d="M-26-22l9-7q3-2 5 1l8 12q2 3-1 5l-6 5q5 12 17 17l5-6q2-3 5-1l12 8q3 2 1 5l-7 9q-4 4-12 2-30-10-38-38-2-8 2-12z"
  />
}
