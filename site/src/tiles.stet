// The buttons that stand for puzzles in the list.
import ./address { Address }
import ./composer { Number }
import ./game
import ./geometry
import ./progress { Medal }
import ./recipe { Recipe }
import ./records
import ./songbook { songs }

// The outlines of composed tunes, which are kept for the next time that the list is opened.
var shapes = Map<Number, Text>()

fn shape_of(number: Number) -> Text? {
  written = songs.get(number - 1) else return @shapes.get(number)
  geometry.melody_line(written.puzzle.tune)
}

// Works out the missing outlines for as long as it's drawn. Composing hundreds of tunes at once
// would hold up the list and the music.
pub view ShapeFinder() {
  live won = records.played_compositions.filter(it => records.of(:numbered(it)).medal is not none)

  task find_shapes {
    restart on @won

    for number in @won.filter(it => not @shapes.has(it)) {
      await sleep(1ms)
      @shapes[number] = geometry.melody_line(composer.song(number).puzzle.tune)
    }
  }
}

pub view NumberedTile(number: Number, on.choose) {
  is_composed = number > songs.size
  title = composer.title_of(number)
  medal = records.of(:numbered(number)).medal

  <Tile
    address={:numbered(number)}
    name={if is_composed { "No. {number}, {title}" } else { title }}
    badge={if is_composed { "" } else { "{number}" }}
    medal={medal}
    shape={if medal is none { none } else { shape_of(number) }}
    until_won={if is_composed { some("unfinished") } else { none }}
    on.choose={on.choose()}
  >
    if is_composed { <small>"No. {number}"</small> }
    {title}
  </Tile>
}

pub view HandmadeTile(code: Text, recipe: Recipe, on.choose) {
  record = records.of(:handmade(code))

  <Tile
    id={id_of(code)}
    address={:handmade(code)}
    name={name_of(recipe)}
    medal={record.medal}
    shape={record.medal.map(_ => geometry.melody_line(recipe.tune))}
    until_won={if record.bookmark.is_unfinished() { "unfinished" } else { "yours" }}
    on.choose={on.choose()}
  >
    <bdi>{recipe.title}</bdi>
    <small>"par {recipe.par}"</small>
  </Tile>
}

pub fn name_of(recipe: Recipe) -> Text { recipe.title + after_title(recipe) }

// Shows that name in a sentence, which a right-to-left title mustn't reorder.
pub view Name(recipe: Recipe) { <bdi>{recipe.title}</bdi>{after_title(recipe)} }

fn after_title(recipe: Recipe) -> Text { ", par {recipe.par}" }

pub fn focus(code: Str) { Window.focus(id_of(code)) }

fn id_of(code: Str) -> HtmlName { "tile-{code}" }

// A tune that has been found shows its shape.
view Tile(
  address: Address,
  name: Text,
  badge: Text = "",
  medal: Medal?,
  shape: Text?,
  until_won: Text?,
  children: view(),
  on.choose,
  ...button,
) {
  standing = match medal {
    none => until_won.map(word => ", {word}") else ""
    some(:found) => ", found"
    some(:perfect) => ", found with a star"
  }

  <button
    class="plain tile"
    class.is-found={medal is not none}
    aria-label="{name}{standing}"
    aria-current={game.address == address}
    on.click={on.choose()}
    ...
  >
    <svg class="shape" viewBox="-165 -165 330 330" aria-hidden="true">
      if shape is some(line) { <path d={line}/> } else { <circle r="120"/> }
      <text>
        {if medal == some(:perfect) { "★" } else { badge }}
      </text>
    </svg>
    children()
    if medal is none and until_won is some(word) { <small><em>{word}</em></small> }
  </button>
}
