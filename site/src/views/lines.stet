// The lists of stops.
import icons { Icon }
import locale
import unicode
import widgets/combobox { Combobox }
import ../design { Ink, Line }
import ../edits
import ../rules/network { Network, Stop, read_stops, typed_stops }
import ../rules/years { Dated }
import ../studio

// `on.point` says which line's heading the pointer or the keyboard has reached, if any.
pub view LineList(on.point: Int?) {
  var open: Int? = 0
  var pointed: Int? = none
  live network = studio.design.network()

  fn point(line: Int?) {
    @pointed = line
    on.point(line)
  }

  // A heading that's removed isn't told that it has lost the focus.
  task stop_pointing {
    restart on studio.design.lines.size

    point(none)
  }

  fn add_line() {
    studio.change((edit design) => design.add_line())
    @open = studio.design.lines.size - 1
    Window.focus("line-name")
  }

  fn remove_line(index: Int) {
    studio.change((edit design) => design.remove_line(index))
    @open = none
  }

  <ul class="lines" aria-label="Lines" tabindex="-1">
    for i, line in studio.design.lines key i {
      <li style.--line={line.ink.color}>
        <button
          class="plain heading"
          aria-label="Edit {line.title()}"
          aria-expanded={@open == i}
          on.click={@open = if @open == i { none } else { i }}
          on.pointerenter={if not event.touch { point(i) }}
          on.pointerleave={point(none)}
          on.keyup={if event.key == "Tab" { point(i) }}
          on.blur={if @pointed == i { point(none) }}
        >
          <strong>{line.title()}</strong>
          <small>{read_stops(line.stops).size.with_noun("stop", "stops")}</small>
          <Icon name={if @open == i { icons.chevron_up } else { icons.chevron_down }}/>
        </button>
        if @open == i {
          <LineEditor index={i} line={line} network={@network} on.remove={remove_line(i)}/>
        }
      </li>
    }
  </ul>
  <button on.click={add_line()}><Icon name={icons.plus}/>"Add a line"</button>
}

view LineEditor(index: Int, line: Line, network: Network, on.remove) {
  <div class="editor">
    <div class="naming">
      <input
        id="line-name"
        aria-label="Line name"
        placeholder="Homes, Jobs, Hobbies…"
        value={line.name}
        on.input={studio.change(
          (edit design) => design.lines[index].name = value,
          control: "name {index}",
        )}
      />
      <button
        class="ghost icon"
        aria-label="Remove this line"
        data-tip="Remove this line"
        on.click={on.remove()}
      >
        <Icon name={icons.trash_2}/>
      </button>
    </div>
    <div class="inks" role="radiogroup" aria-label="Color">
      for ink in Ink.all {
        <input
          type="radio"
          name="ink"
          aria-label={ink.label}
          style.--swatch={ink.color}
          checked={ink == line.ink}
          on.change={studio.change((edit design) => design.lines[index].ink = ink)}
        />
      }
    </div>
    <label>
      "Stops, one on each row"
      <textarea
        wrap="off"
        spellcheck="false"
        placeholder="Where it all began\nThe next place\nAnd the next"
        value={line.stops}
        on.beforeinput={if cuts_whole_name(event, value) { studio.end_run() }}
        on.input={studio.enter_stops(index, value, letter_row(event, value))}
      ></textarea>
    </label>
    <small>
      "To add a year, put it in brackets after the name: Cork (1972) or Oslo (1974–1977)."
    </small>
    if typed_stops(line.stops).size > read_stops(line.stops).size {
      <small role="status">"A stop that’s typed twice in a row counts once."</small>
    }

    <Connector index={index} line={line} network={network}/>
  </div>
}

// The row that a letter was typed on. It's none for any other edit.
fn letter_row(input: TextEvent, text: Str) -> Int? {
  if input.text.char_count() != 1 or input.text == "\n" { return none }
  (caret, _) = try input.selection
  text.bytes[..caret].count(byte => byte == '\n')
}

// A name that's cut is meant to come back as it is, so it's no spelling on the way. Dragging it
// elsewhere is a cut and a paste too.
fn cuts_whole_name(input: TextEvent, text: Str) -> Bool {
  (from, to) = input.selection else return false
  input.input_type is "deleteByCut" | "deleteByDrag" and edits.has_whole_name(text, from, to)
}

fn alphabetical(take stops: List<Stop>) -> List<Stop> {
  locale.sort_by(edit stops, stop => stop.key)
  stops
}

// Only a whole year is left out of a search, so that "Flat (2" finds "Flat (2)".
fn search_key(query: Str) -> Text {
  if Dated(query).year is none { Stop.named(query).key } else { Stop(query).key }
}

// Offers the stops of the other lines, so that nobody has to remember how they spelled one.
view Connector(index: Int, line: Line, network: Network) {
  var query = ""
  live own = read_stops(line.stops).map(stop => stop.key)
  live others = alphabetical(network.stations.filter(stop => not @own.has(stop.key)))
  live sought = search_key(@query)
  live matches = @others.filter(stop => stop.key.contains(@sought)).map(stop => stop.name)

  fn add_stop(name: Str) {
    stops = "{unicode.trim(line.stops)}\n{studio.design.row_for(name)}"
    studio.change((edit design) => design.set_stops(index, stops.trim()))
    @query = ""
  }

  if not @others.is_empty() {
    <Combobox
      aria-label="Add a stop from another line"
      placeholder="Add a stop from another line…"
      mode={:auto_highlight}
      no_options="No other line stops there."
      text={@query}
      options={@matches}
      on.input={@query = value}
      on.pick={add_stop(value)}
    >
      view row(name) { {name} }
    </Combobox>
  }
}
