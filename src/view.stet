// Where things go on the terminal, and what each key does.
import colors { ColorSupport }
import extra/term_ui as ui
import ./app { App }
import ./backstage
import ./cotton
import ./sidebar

const columns = 80
const rows = 24

// Once a puzzle is won, the lamps take turns for this long each.
const scene_time = 2s

// This runs again after every key or timer, so change the state only inside a handler.
pub fn show(edit app: App, palette: ColorSupport) {
  if app.is_asking { handle_reply(edit app) }

  ui.with_size((width, height) => {
    if width >= columns and height >= rows {
      theater(app, palette, padding: ((width - columns) / 2, (height - rows) / 2))
      dismiss_notice_at_any_key(edit app)
      handle_keys(edit app)
      if app.game.is_won() and ui.every("scenes", scene_time) { app.switch_lamp() }
    } else if app.is_asking {
      ui.text(sidebar.question(app))
    } else {
      ui.text(
        "The theater needs a window of {columns} by {rows}. Make this one larger, or press q to quit."
      )
    }
  })

  if ui.is_pressed(:char('q')) and app.try_to_quit() { ui.quit() }
}

fn theater(app: App, palette: ColorSupport, padding: (Size, Size)) {
  ui.row(padding: padding, () => {
    ui.canvas(height: :fixed(rows), (edit frame) => {
      cotton.draw(edit frame, app, palette)
      backstage.draw(edit frame, app, palette, top: cotton.cotton_rows)
      sidebar.draw(edit frame, app, palette)
    })
  })
}

// Takes every key before the game can see it, so that a reply to the question does nothing else.
fn handle_reply(edit app: App) {
  ui.intercept_keys(event => {
    match event {
      :key(:char('c'), :ctrl) => return false  // `ui.run` ends the program.
      :key(:char('y'), :plain) => ui.quit()
      :key(:char('q'), :plain) => {}
      :key(_, _) => app.dismiss_question()
      else => {}  // A paste isn't a reply.
    }

    true
  })
}

// Sees each key before its action does, so a notice that the action gives stays up.
fn dismiss_notice_at_any_key(edit app: App) {
  ui.intercept_keys(event => {
    if event is :key(_, _) { app.dismiss_notice() }  // Pastes come here too.
    false
  })
}

// A new key needs a line here, and a place in the sidebar's list. `Notice` in app.stet says when
// its action has to drop the notice.
fn handle_keys(edit app: App) {
  if ui.is_pressed(:left) { app.play(:slide(:left)) }
  if ui.is_pressed(:right) { app.play(:slide(:right)) }
  if ui.is_pressed(:left, mods: :shift) or ui.is_pressed(:char(',')) { app.play(:stride(:left)) }
  if ui.is_pressed(:right, mods: :shift) or ui.is_pressed(:char('.')) { app.play(:stride(:right)) }
  if ui.is_pressed(:up) { app.play(:toward_screen) }
  if ui.is_pressed(:down) { app.play(:toward_lamps) }
  if ui.is_pressed(:char('f')) { app.play(:flip) }
  if ui.is_pressed(:char('a')) { app.hang_as_in_answer() }
  if ui.is_pressed(:char('u')) { app.undo() }
  if ui.is_pressed(:char('r')) { app.restart() }
  if ui.is_pressed(:char('h')) { app.ask_for_hint() }

  if ui.is_pressed(:tab) { app.pick_next(1) }
  if ui.is_pressed(:tab, mods: :shift) { app.pick_next(-1) }
  for index, digit in "123456789".char_list() {
    if ui.is_pressed(:char(digit)) { app.pick(index) }
  }

  if ui.is_pressed(:char(' ')) { app.switch_lamp() }
  if ui.is_pressed(:char('v')) { app.next_look() }
  if ui.is_pressed(:char('n')) { app.turn(1) }
  if ui.is_pressed(:char('p')) { app.turn(-1) }
  if ui.is_pressed(:char('s')) { app.switch_series() }
}
