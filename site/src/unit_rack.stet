// The six units. Each shows what the probe thinks of it beside the truth, and opens a menu of
// faults.
import icons { Icon }
import widgets/menus
import ./console
import ./craft { Fault, Hazard }
import ./equipment { Kind, Side, Unit }
import ./wording

pub view UnitRack() {
  <fieldset class="units" aria-label="Equipment" disabled={console.has_ended}>
    <h2>
      "Equipment "
      <small>
        if console.has_ended {
          "Rewind to change anything"
        } else {
          "Pick a unit to inject a fault"
        }
      </small>
    </h2>
    for kind in Kind.all {
      for side in Side.all { <UnitMenu unit={Unit { kind, side }}/> }
    }
    for hazard in Hazard.all {
      <button
        class="small"
        class.under-way={console.frame.craft.is_in(hazard)}
        data-tip={wording.effect_of_hazard(hazard)}
        on.click={console.send(:enter(hazard))}
      >
        <Icon name={if hazard == :eclipse { icons.eclipse } else { icons.sun }}/>
        {hazard.label}
      </button>
    }
  </fieldset>
}

view UnitMenu(unit: Unit) {
  live duty = console.frame.duty_of(unit)
  live fault = console.frame.craft.fault_of(unit)

  <menus.Menu
    class="plain unit {@duty.name}"
    aria-label={unit.label()}
    aria-description="{@duty.label}, {@fault?.label else "Healthy"}"
  >
    view label() {
      <strong>{unit.label()}</strong>
      <span class="health" class.faulty={@fault is not none}>{@fault?.label else "Healthy"}</span>
      <span class="duty">{@duty.label}</span>
    }
    for choice in Fault.all {
      <menus.MenuItem
        disabled={console.has_ended or @fault == choice or @fault == Fault.dead}
        on.click={console.send(:inject(unit, choice))}
      >
        {wording.injection(choice)}
      </menus.MenuItem>
    }
    <hr/>
    <menus.MenuItem
      disabled={console.has_ended or @fault is none}
      on.click={console.send(:repair(unit))}
    >
      "Repair it"
    </menus.MenuItem>
    <menus.MenuItem
      disabled={console.has_ended or @duty != :marked}
      on.click={console.send(:restore(unit))}
    >
      "Clear its failed mark"
    </menus.MenuItem>
  </menus.Menu>
}
