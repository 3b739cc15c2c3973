// Little drawings of the three craft, heading to the right.
import ../../share/craft { Craft }

pub view Boat(craft: Craft) {
  <svg class="boat {craft.name}" viewBox="0 0 48 28" aria-hidden="true">
    match craft {
      :kayak => {
        <path class="hull" d="M1 21Q24 18 47 21Q38 27 24 27T1 21Z"/>
        <circle cx="20" cy="8" r="3"/>
        <path class="limbs" d="M19 19l1-6 9 1M25 4l9 21"/>
      }
      :paddleboard => {
        <path class="hull" d="M4 24H40Q44 24 46 22Q45 27 38 27H7Q4 27 4 24Z"/>
        <circle cx="23" cy="3.5" r="2.8"/>
        <path class="limbs" d="M18 23l3-8 1-6 7 1M21 15l3 8M28 4l5 22"/>
      }
      :rowboat => {
        <path class="hull" d="M5 18Q26 20 45 15Q42 27 32 27H9Z"/>
        <circle cx="27" cy="6" r="3"/>
        <path class="limbs" d="M24 18l2-7-7 2M21 11L9 26"/>
      }
    }
  </svg>
}

pub view CraftLabel(craft: Craft) {
  <span class="craft-label"><Boat craft={craft}/>{craft.label}</span>
}

// A banner, with a pursuit going by under its words.
pub view Harbor(children: view()) {
  <div class="harbor">
    <div class="words">children()</div>
    <div class="flotilla">
      for craft in Craft.all { <Boat craft={craft}/> }
    </div>
  </div>
}
