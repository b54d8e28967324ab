// The drawing of the baby, for use inside an <svg>.
import ./rig { Stance, through }

pub type Mood = curious | delighted | pleased | unimpressed | asleep

pub view Figure(stance: Stance, mood: Mood) {
  <g class="figure">
    <g class="far" transform="translate(15 -5)">
      <Leg stance={stance.far_side()}/>
      <Arm stance={stance.far_side()}/>
    </g>
    <Torso stance={stance}/>
    <Head mood={mood}/>
    <g class="near">
      <Leg stance={stance}/>
      <Arm stance={stance}/>
    </g>
  </g>
}

// A pale copy of the limbs, to show where they were or where they should go.
pub view Ghost(stance: Stance) {
  live bones = stance.skeleton()

  <g class="ghost">
    <polyline stroke-width="25" points={through([@bones.shoulder, @bones.elbow, @bones.hand])}/>
    <polyline stroke-width="34" points={through([@bones.hip, @bones.knee, @bones.ankle])}/>
    <polyline stroke-width="24" points={through([@bones.ankle, @bones.toes])}/>
  </g>
}

// The ghost's arm, with a hand, for drawing over a baby who would hide it.
pub view GhostArm(stance: Stance) {
  <g class="ghost-arm"><BareArm stance={stance}/></g>
}

view Torso(stance: Stance) {
  <g transform="rotate({-stance.curl / 2.0} -70 -44)">
    <path class="onesie" d="M-72-82C-40-98 10-98 44-80A40 40 0 0 1 44-1H-66A41 41 0 0 1-72-82Z"/>
    <path class="stripes" d="M-38-85Q-28-46-38-7M-16-88Q-6-46-16-7M6-86Q16-46 6-7"/>
  </g>
}

view Leg(stance: Stance) {
  live bones = stance.skeleton()

  for layer in Layer.all {
    <g class="limb {layer.name}">
      <polyline class="thigh" points={through([@bones.hip, @bones.knee])}/>
      <polyline class="shin" points={through([@bones.knee, @bones.ankle])}/>
      <g transform="translate({@bones.ankle.x} {@bones.ankle.y}) rotate({-stance.foot})">
        <path d="M-10 8C-14-8 4-14 14-10L30-8Q36 2 30 13C18 17-6 20-10 8Z"/>
        <circle cx="34" cy="-5" r="6.5"/>
        <circle cx="36" cy="4" r="4"/>
        <circle cx="33" cy="11" r="3.5"/>
      </g>
    </g>
  }
  <g transform="translate({@bones.hip.x} {@bones.hip.y}) rotate({-stance.thigh})">
    <circle class="cloth" r="26"/>
    <path class="onesie" d="M-4-26L20-25Q27 0 20 25L-4 26"/>
  </g>
}

view BareArm(stance: Stance) {
  live bones = stance.skeleton()

  for layer in Layer.all {
    <g class="limb {layer.name}">
      <polyline class="arm" points={through([@bones.shoulder, @bones.elbow, @bones.hand])}/>
      <g transform="translate({@bones.hand.x} {@bones.hand.y}) rotate({-stance.forearm})">
        <circle r="14.5"/>
        <circle cx="12" cy="-7" r="5"/>
        <circle cx="14" cy="1" r="5"/>
        <circle cx="10" cy="9" r="5"/>
        <circle cx="0" cy="-14" r="5.5"/>
      </g>
    </g>
  }
}

view Arm(stance: Stance) {
  live bones = stance.skeleton()

  <BareArm stance={stance}/>
  <g transform="translate({@bones.shoulder.x} {@bones.shoulder.y}) rotate({-stance.upper_arm})">
    <circle class="cloth" r="18"/>
    <path class="onesie" d="M-4-18H20Q25 0 20 18H-4"/>
  </g>
}

// A limb is drawn twice, a little larger the first time, which gives its parts one outline.
type Layer = outline | skin

view Head(mood: Mood) {
  <g class="head" data-mood={mood.name} transform="translate(-149 -66) rotate(-48)">
    <circle class="face" cx="-62" cy="8" r="12"/>
    <circle class="face" cx="62" cy="8" r="12"/>
    <ellipse class="face" rx="64" ry="62"/>
    <path class="hair" d="M-4-50C-16-62-6-80 8-76C18-72 12-60 4-64M-16-52Q-26-60-24-68"/>
    <ellipse class="cheek" cx="-37" cy="22" rx="12" ry="9"/>
    <ellipse class="cheek" cx="41" cy="22" rx="12" ry="9"/>
    <path class="nose" d="M-3 14Q3 19 9 14"/>
    <Eyes mood={mood}/>
    <Mouth mood={mood}/>
  </g>
}

view Eyes(mood: Mood) {
  match mood {
    :delighted => <path class="feature" d="M-31 4Q-22-9-13 4M17 4Q26-9 35 4"/>
    :asleep => <path class="feature" d="M-31 0Q-22 9-13 0M17 0Q26 9 35 0"/>
    :unimpressed => {
      <path class="feature" d="M-32-3H-12M16-3H36"/>
      <path class="eye" d="M-27-3A6 7 0 0 0-15-3M21-3A6 7 0 0 0 33-3"/>
    }
    :curious | :pleased => <g class="blinking">
      <ellipse class="eye" cx="-22" rx="6.5" ry="8"/>
      <ellipse class="eye" cx="26" rx="6.5" ry="8"/>
      <circle fill="white" cx="-19.5" cy="-3" r="2.4"/>
      <circle fill="white" cx="28.5" cy="-3" r="2.4"/>
    </g>
  }
}

view Mouth(mood: Mood) {
  match mood {
    :delighted => {
      <path class="mouth" d="M-13 26H19A16 18 0 0 1-13 26Z"/>
      <ellipse fill="#f08a8a" cx="3" cy="38" rx="8" ry="5"/>
    }
    :pleased => <path class="feature" d="M-10 28Q3 41 16 28"/>
    :curious => <path class="mouth" d="M-4 29Q3 27 10 29A7 8 0 0 1-4 29Z"/>
    :unimpressed => <path class="feature" d="M-5 33L12 31"/>
    :asleep => <path class="feature" d="M-2 31Q3 34 8 31"/>
  }
}
