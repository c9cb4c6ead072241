// "Jog my memory" draws the next question under the finger that answered the last, so a double
// click or tap could answer both. It takes two things to stop that.
//
// 1. Stet drops the second half, but only if it lands on another control than the first did. So in
//    jog.stet, a key gives each question its own buttons, even where they look the same. A choice's
//    button already has its choice as a key. jog.tests checks this.
// 2. Stet only does that for half a second, and a slow phone can hear the second half later. The
//    browser's own count of clicks is still right, so the task below looks at every click on the
//    page, before any button hears it. test/slow_phone.mjs checks this.
import browser

var was_first_half_in_jog = false

// This outlasts the dialog, since an answer may close it and open the viewer.
task drop_late_halves {
  document.on_click(click => drop_if_second_half(click), capture: true)
}

fn drop_if_second_half(click: browser.PointerEvent) {
  if click.detail <= 1 {
    @was_first_half_in_jog = click.target?.as<Element>()?.closest(".jog") is not none
  } else if @was_first_half_in_jog {
    click.stop_propagation()
  }
}
