// The screen where a depot is built.
import icons { Icon }

import ./floor_view { FloorView, angle_of, cell_under, heading_of_key }
import ./help
import ./opening_press
import ./rules/tools { Tool }
import ./settings { Settings }
import ./share_dialog { ShareButton }
import ./words
import ./workshop

pub view Builder() {
  <section
    class="builder"
    class.setting={workshop.shows_settings}
    aria-label="Builder"
    on.mount={opening_press.guard_builder()}
  >
    <Bar/>
    <Settings class="settings"/>
    <Tools/>
    <EditableFloor/>
    <Verdict/>
  </section>
}

view Bar() {
  live has_faults = not workshop.faults.is_empty()

  <header>
    <button class="ghost icon" aria-label="Menu" title="Menu" on.click={workshop.leave()}>
      <Icon name={icons.arrow_left}/>
    </button>
    <h1>{workshop.design.title()}</h1>
    <button
      class="ghost icon"
      aria-label="Undo"
      title="Undo"
      disabled={not workshop.can_undo}
      on.click={workshop.undo_change()}
    >
      <Icon name={icons.undo_2}/>
    </button>
    <button
      class="ghost icon"
      aria-label="Redo"
      title="Redo"
      disabled={not workshop.can_redo}
      on.click={workshop.redo_change()}
    >
      <Icon name={icons.redo_2}/>
    </button>
    <button
      class="ghost icon"
      aria-label="How to build"
      title="How to build"
      on.click={help.open()}
    >
      <Icon name={icons.circle_help}/>
    </button>
    <button
      class="worded toggle"
      aria-pressed={workshop.shows_settings}
      on.click={workshop.toggle_settings()}
    >
      "Settings"
    </button>
    <ShareButton class="worded" design={workshop.shown} disabled={@has_faults}/>
    <button class="primary worded" disabled={@has_faults} on.click={workshop.play()}>"Play"</button>
  </header>
}

table icon_of(tool: Tool) -> icons.Drawing {
  :belt       => icons.chevrons_right
  :intake     => icons.log_in
  :drop       => icons.triangle_right
  :left_post  => icons.rotate_ccw
  :right_post => icons.rotate_cw
  :scanner    => icons.scan_barcode
  :diverter   => icons.split
  :bay        => icons.truck
  :erase      => icons.eraser
}

view Tools() {
  <div class="tools" role="group" aria-label="Tools">
    for tool in Tool.all {
      <button
        class="plain tool-{tool.name}"
        aria-pressed={workshop.tool == tool}
        on.click={workshop.pick(tool)}
      >
        <span><Icon name={icon_of(tool)}/></span>{tool.label}
      </button>
    }
    <button
      class="plain turn"
      aria-label="Turn, now {workshop.facing.name}"
      title="The way that a belt or a drop goes if you don't drag it"
      on.click={workshop.turn()}
    >
      <span style.rotate="{angle_of(workshop.facing)}rad"><Icon name={icons.arrow_right}/></span>
      "Turn"
    </button>
  </div>
}

view EditableFloor() {
  // A second finger, or a palm, doesn't take over the stroke.
  var pointer: Int? = none

  fn press(event: PointerEvent) {
    if event.button != 0 or @pointer is not none { return }
    @pointer = event.id
    workshop.begin_stroke(cell_under(event))
  }

  fn let_go(event: PointerEvent, is_meant: Bool) {
    if @pointer != event.id { return }
    @pointer = none
    if is_meant { workshop.finish_stroke() } else { workshop.drop_stroke() }
  }

  fn press_key(event: KeyEvent) {
    if event.alt or event.ctrl or event.meta { return }
    match event.key {
      "Enter" | " " => workshop.use_at_cursor(workshop.tool)
      "Delete" | "Backspace" => workshop.use_at_cursor(:erase)
      else => workshop.move_cursor(heading_of_key(event.key) else return, event.shift)
    }

    event.prevent_default()
  }

  <FloorView
    class="editable"
    id="floor"
    tabindex="0"
    autofocus
    cursor={workshop.cursor}
    on.keydown={press_key(event)}
    floor={workshop.floor}
    faults={workshop.faults}
    on.pointerdown={press(event)}
    on.pointermove={if @pointer == event.id { workshop.extend_stroke(cell_under(event)) }}
    on.pointerup={let_go(event, true)}
    on.pointercancel={let_go(event, false)}
  />
}

view Verdict() {
  <div class="verdict" role="status" tabindex="0">
    if workshop.refusal is some(refusal) { <p class="refusal">{refusal}</p> }
    if workshop.faults.is_empty() {
      <p>
        <b class="good">"Ready to play."</b>" Whether there's time to win is for you to find out."
      </p>
    } else {
      <ul>
        for fault in workshop.faults { <li>{words.about_problem(fault.problem)}</li> }
      </ul>
    }
  </div>
}
