// A person who kneels at the origin and faces left. `--robe` sets the color of their clothes.
import ./pose { Pose }

pub view Villager(pose: Pose = :still, has_hat: Bool = true) {
  <g class="inked">
    <path class="face" d="M30 0h20q6 8-2 12H28z"/>
    <g class="pose-{pose.name}">
      <path class="robe" d="M-30-6q-8-56 14-88h28q26 30 22 88z"/>
      <path class="collar" d="M-17-95l-5 34 30-34z"/>
      <path class="sash" d="M-31-36h64l1 17h-66z"/>
      <circle class="hair" cx="0" cy="-119" r="28"/>
      <path class="face" d="M-27-133q-5 8-4 14l-5 8 6 2q2 18 22 17 16-2 18-16-10-6-8-25z"/>
      <path class="line" d="M-23-119q4 4 9 0M-25-103q4 2 8-1"/>
      if has_hat {
        <path class="straw" d="M-66-128L-2-168l62 46q-62 4-126-6z"/>
        <path class="line faint" d="M-2-168l-38 42M-2-168l-12 44M-2-168l14 45M-2-168l40 45"/>
      } else {
        <circle class="hair" cx="14" cy="-151" r="11"/>
      }
      <circle class="face" cx="-39" cy="-34" r="8"/>
      <path class="robe" d="M-6-80q-8 26-30 36l8 22q40 0 44-48"/>
    </g>
    <path class="robe" d="M34-16q10 16 0 28h-92q-14-14 0-27 30-10 92-1z"/>
  </g>
}
