// The builder's fields for a depot's name, boxes and trucks.
import ./rules/design { last_second, longest_gap, most_boxes, shortest_gap }
import ./rules/orientation { Side }
import ./words { entering }
import ./workshop { type_in }

const sides_in_order: List<Side> = [:up, :down, :east, :west, :north, :south]

pub view Settings(...div) {
  live setup = workshop.design.setup

  <div role="group" aria-label="Name, boxes and trucks" ...>
    <label>
      "Name"
      <input
        value={workshop.design.name}
        on.input={type_in(it => it.name = value)}
        on.blur={workshop.finish_typing()}
      />
    </label>
    <fieldset>
      <legend>"Boxes with their labels" <small>"{@setup.labels().size} in all"</small></legend>
      for side in sides_in_order {
        <NumberField
          label={entering(side)}
          name="Labels {entering(side)}"
          number={@setup.label_counts[Int(side)]}
          most={most_boxes}
          on.set={type_in(it => it.setup.label_counts[Int(side)] = value)}
        />
      }
    </fieldset>
    <div class="pair">
      <NumberField
        label="Fragile boxes"
        name="Fragile boxes"
        number={@setup.fragile_count}
        most={most_boxes}
        on.set={type_in(it => it.setup.fragile_count = value)}
      />
      <NumberField
        label="Seconds between boxes"
        name="Seconds between boxes"
        number={@setup.seconds_between_boxes}
        least={shortest_gap}
        most={longest_gap}
        on.set={type_in(it => it.setup.seconds_between_boxes = value)}
      />
    </div>
    <fieldset class="pair">
      <legend>"Trucks" <small>"in seconds from the start"</small></legend>
      if @setup.visits().is_empty() { <p>"Each bay that you place gets a truck."</p> }
      for visit in @setup.visits() {
        <NumberField
          label="{visit.truck.letter} arrives"
          name="Truck {visit.truck.letter} arrives"
          number={visit.arrives}
          most={last_second}
          on.set={type_in(it => it.setup.stays[Int(visit.truck)].arrives = value)}
        />
        <NumberField
          label="{visit.truck.letter} leaves"
          name="Truck {visit.truck.letter} leaves"
          number={visit.leaves}
          most={last_second}
          on.set={type_in(it => it.setup.stays[Int(visit.truck)].leaves = value)}
        />
      }
    </fieldset>
  </div>
}

// A number counts as soon as it's typed. While the field holds one that's out of range, the depot
// has the number from before, so that typing 601 doesn't leave it with 60.
view NumberField(label: Str, name: Str, number: Int, most: Int, least: Int = 0, on.set: Int) {
  var typed: Text? = none
  var before = number

  fn allowed(text: Str) -> Int? {
    wanted = try text.to_int()
    if least <= wanted <= most { wanted } else { none }
  }

  live is_wrong = @typed is some(text) and allowed(text) is none

  fn hear(text: Str) {
    if @typed is none { @before = number }
    @typed = text
    on.set(allowed(text) else @before)
  }

  fn finish() {
    if @is_wrong {
      workshop.refuse("{name}: that has to be a whole number from {least} to {most}.")
    }

    @typed = none
    workshop.finish_typing()
  }

  <label>
    {label}
    <input
      type="number"
      inputmode="numeric"
      aria-label={name}
      aria-invalid={@is_wrong}
      min={least}
      max={most}
      value={@typed else "{number}"}
      on.input={hear(value)}
      on.change={finish()}
      on.blur={finish()}
    />
  </label>
}
