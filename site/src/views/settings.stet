// The tempo and swing, and how many robots, hammers and bars there are.
import icons { Icon }
import ../rules/floor { Equipment }
import ../rules/tune { beats_per_minute, fastest_pace, most_beats, slowest_pace }
import ../state/workshop

pub view Settings() {
  live tune = workshop.design.tune

  <div class="settings">
    <div class="timing">
      <Stepper
        label="Tempo"
        amount={beats_per_minute(@tune.pace)}
        less="Slower"
        more="Faster"
        has_less={@tune.pace < slowest_pace}
        has_more={@tune.pace > fastest_pace}
        on.less={workshop.change(design => design.tune.pace += 1)}
        on.more={workshop.change(design => design.tune.pace -= 1)}
      />
      <SwingSwitch/>
    </div>
    <EquipmentStepper label="Robots" singular="Robot" equipment={:robot}/>
    <Stepper
      label="Bars"
      singular="Bar"
      amount={@tune.bar_count()}
      less="Remove the last bar"
      more="Add a bar"
      has_less={@tune.bar_count() > 1}
      has_more={@tune.notes.size < most_beats}
      on.less={workshop.change(design => design.tune.remove_bar())}
      on.more={workshop.change(design => design.tune.add_bar())}
    />
    <EquipmentStepper label="Hammers" singular="Hammer" equipment={:hammer}/>
  </div>
}

// Space plays wherever the focus is, so Enter works this, as it does a button.
view SwingSwitch() {
  <label class="swing">
    <input
      type="checkbox"
      role="switch"
      checked={workshop.design.tune.is_swung}
      on.change={workshop.toggle_swing()}
      on.keydown.enter={workshop.toggle_swing()}
    />
    <small>"Swing"</small>
  </label>
}

view EquipmentStepper(label: Str, singular: Str, equipment: Equipment) {
  <Stepper
    label={label}
    singular={singular}
    amount={workshop.design.floor.count(equipment.fixture)}
    less="Remove a {equipment.name}"
    more="Add a {equipment.name}"
    has_less={workshop.design.floor.can_remove(equipment)}
    has_more={workshop.design.floor.can_add(equipment)}
    on.less={workshop.change(design => design.floor.remove(equipment))}
    on.more={workshop.change(design => design.floor.add(equipment))}
  />
}

view Stepper(
  label: Str,
  singular: Str? = none,
  amount: Int,
  less: Str,
  more: Str,
  has_less: Bool,
  has_more: Bool,
  on.less,
  on.more,
) {
  <div class="stepper" role="group" aria-label={label}>
    <button class="ghost icon" aria-label={less} disabled={not has_less} on.click={on.less()}>
      <Icon name={icons.minus}/>
    </button>
    <div>
      <b>"{amount}"</b> " "
      <small>
        {if amount == 1 { singular else label } else { label }}
      </small>
    </div>
    <button class="ghost icon" aria-label={more} disabled={not has_more} on.click={on.more()}>
      <Icon name={icons.plus}/>
    </button>
  </div>
}
