// Proves that Z undoes itself. None of this is built into the game.
part of app

fn App.after(self, key: Key) -> App? {
  var app = self
  app.press(key)
  app
}

pub proof fn zooming_twice_changes_nothing(app: App, first: Key, second: Key) {
  require first is :char('z' | 'Z') and second is :char('z' | 'Z')

  claim if app.after(first) is some(once) and once.after(second) is some(twice) { twice == app }
}
