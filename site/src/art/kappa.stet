// The kappa, which sits at the origin and faces left.
import ../rules/temper { Mood, Temper, Water, full_dish }
import ./pose { Pose }

pub view Kappa(temper: Temper, pose: Pose = :still) {
  <g class="kappa inked mood-{temper.mood().name}" class.dry={temper.water == 0}>
    <g transform="translate(-24 -5)"><Leg/></g>
    <g class="upper pose-{pose.name}">
      <Body/>
      <ellipse class="skin" cx="-12" cy="-132" rx="63" ry="50"/>
      if temper.water == 0 { <DazedEyes/> } else { <Eyes mood={temper.mood()}/> }
      <Beak is_smiling={temper.water > 0 and temper.mood() is :warm | :grateful}/>
      <path
        class="hair"
        d="M-84-146Q-74-190-12-190T60-128l-15-13-2 13-13-24-9 2-8-16-11 7-11-11-11 9-11-10-11 9-10-7-10 13-7-6z"
      />
      <Dish water={temper.water}/>
    </g>
    <Leg/>
  </g>
}

view Body() {
  <ellipse class="shell" cx="27" cy="-50" rx="47" ry="57"/>
  <path class="line" d="M44-88l13 18-3 28-14 18M57-70l13-3M54-42l18 6M40-24l13 21"/>
  <ellipse class="shell-rim" cx="7" cy="-47" rx="42" ry="55"/>
  <ellipse class="skin" cx="-4" cy="-45" rx="42" ry="52"/>
  <ellipse class="belly" cx="-16" cy="-40" rx="29" ry="41"/>
  <path class="line faint" d="M-42-54q26 8 52 0M-44-35q28 8 56 0M-38-17q22 7 44 0"/>
  <path class="skin" d="M20-70q4 32-30 34l-13 8 1-9-12-1 9-7-6-8 19 1q14-3 14-20"/>
}

view Leg() {
  <path class="skin" d="M26-8Q14-34-14-30q-20 4-20 26l-28 3 11 5-7 8 15-2 3 7 24-7q34 6 42-18z"/>
}

// The pool's area follows the water that's left.
view Dish(water: Water) {
  live spread = (F64(water) / F64(full_dish)).sqrt()

  <path class="dish" d="M-58-191q8 17 46 17t46-17"/>
  <ellipse class="dish" cx="-12" cy="-192" rx="46" ry="13"/>
  if water > 0 {
    <ellipse class="pool" cx="-12" cy="-192" rx={39.0 * @spread} ry={9.0 * @spread}/>
    <path class="glint" d="M{-12.0 - 20.0 * @spread} -193h{16.0 * @spread}"/>
  } else {
    <path class="line faint" d="M-34-194l12 4 8-6 10 7 14-4"/>
  }
}

view Eyes(mood: Mood) {
  if mood is :warm | :grateful {
    <ellipse class="blush" cx="22" cy="-116" rx="12" ry="7"/>
    <ellipse class="blush" cx="-64" cy="-121" rx="7" ry="6"/>
  }
  <g transform="translate(-47 -139) scale(-0.9 0.95)"><Eye mood={mood}/></g>
  <g transform="translate(-1 -138)"><Eye mood={mood}/></g>
}

// The beak is to this eye's left, so the other eye is its mirror image.
view Eye(mood: Mood) {
  if mood == :grateful {
    <path class="line bold" d="M-11 4q11-17 22 0"/>
    <path class="tear" d="M13 7q8 12 0 13-8-1 0-13"/>
  } else {
    <ellipse class="eye" rx="13" ry="14"/>
    <circle class="pupil" cy="2" r={if mood == :warm { 8 } else { 5 }}/>
    match mood {
      :warm | :grateful => <circle class="sparkle" cx="-2" cy="-2" r="3"/>
      :wary => <path class="skin" d="M-13-2a13 13 0 0 1 26 0z"/>
      :cross | :bitter => {
        <path class="lid" d="M-16 3v-20h32v8z"/>
        <path class="line bold" d="M-15 2l30-12"/>
      }
    }
  }
}

view DazedEyes() {
  for x in [-47, -1] {
    <path class="line" d="M{x} -137a3 3 0 0 1 6 0 6 6 0 0 1-13 0 9 9 0 0 1 19 0 12 12 0 0 1-23 4"/>
  }
}

view Beak(is_smiling: Bool) {
  if is_smiling {
    <path class="beak" d="M-58-110q22 34 62-4z"/>
    <path class="mouth" d="M-50-109q18 20 46-3z"/>
    <path class="beak" d="M-70-112q22-6 40-16 16 10 36 12-36 18-76 4z"/>
  } else {
    <path class="beak" d="M-60-109q26 22 64 4z"/>
    <path class="beak" d="M-70-110q22-8 40-18 20 8 36 24-36-8-76-6z"/>
  }
  <path class="line" d="M-37-119v1M-27-119v1"/>
}
