// Whether the player is at the shelf or in an egg.
import ./app { App }
import ./egg { EggNumber }
import ./saves { read_shelf }
import ./shelf_view { Shelf }
import ./view

pub type Place = shelf(Shelf) | egg(App)

pub fn Place.first(egg: EggNumber?) -> Place {
  if egg is none {
    rows = read_shelf()
    if not rows.is_empty() { return :shelf(Shelf { rows }) }
  }

  var app = if egg is some(number) { App.enter(number) } else { App.enter_random() }
  app.welcome()
  :egg(app)
}

pub fn Place.show(edit self) {
  match edit self {
    :egg(app) => view.show(edit app)
    :shelf(shelf) => if shelf_view.show(edit shelf) is some(app) { self = :egg(app) }
  }
}
