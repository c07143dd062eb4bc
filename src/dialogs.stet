// The boxes that open over the pond. While one is open, it takes every key.
import extra/term_ui as ui
import extra/tui { Style }
import ./app { App }

pub fn show(edit app: App) {
  match app.dialog {
    none => {}
    some(:menu) => menu(edit app)
  }
}

fn menu(edit app: App) {
  ui.dialog("menu", "Open a pond in place of this one", width: :fixed(56), gap: 1, () => {
    app.chosen = ui.list("ponds", app.scenes.size, app.chosen, height: :fixed(12), index => {
      scene = app.scenes[index]
      ui.row(() => {
        ui.label(scene.name, width: :fill)
        if scene.challenge is not none {
          ui.label(if app.passed.has(scene.name) { "passed ✓" } else { "challenge" })
        }
      })
    })

    ui.column(height: :fixed(2), () => ui.text(app.scenes[app.chosen].hint, style: Style {
      dim: true,
    }))

    if ui.is_pressed(:enter, help: "open") { app.open_chosen() }
    if ui.is_pressed(:escape, help: "back") { app.dialog = none }
    ui.key_help()
  })
}
