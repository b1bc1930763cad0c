// A visitor, who drifts past in a boat.
import ../rules/courtesy { Visitor }
import ./villager { Villager }

pub view Boat(visitor: Visitor) {
  <g class="boat boat-{visitor.name}">
    <g transform="scale(-0.5 0.5)">
      <g class="passenger">
        <Villager
          has_hat={visitor != :child}
          pose={if visitor == :ferryman { :deep_bow } else { :nod }}
        />
      </g>
      <path
        class="hull inked"
        d="M-140-22q140 30 270 0-14 44-60 50H-70q-50-8-70-50zM70-150l40 200"
      />
    </g>
  </g>
}
