// A field for choosing several organizations or people by name.
import text_search
import widgets/combobox { MultiSelect, Option }

// One that isn't offered may be chosen already. One with a `new_name` is found by either name.
pub data Candidate { id: Text, name: Text, new_name: Text? = none, is_offered: Bool }

// What a chip or an option stands for. A typed name that matches nothing is sent in place of an id,
// for the server to refuse. If it were dropped, an item could be cleared by someone who should have
// left for it.
type Entry = known(Candidate) | typed(Text)

// A draft and a MultiSelect hold each entry as one text. Only these two deal with that.
fn Entry.read(candidates: [Candidate], text: Str) -> Entry {
  :known(candidates.first_where(it => it.id == text) else return :typed(text))
}

fn Entry.as_option(self) -> Option {
  match self {
    :known(candidate) => Option { value: candidate.id, label: candidate.name }
    :typed(name) => Option { value: name, label: name }
  }
}

// A name that's on offer comes before one that isn't.
fn Entry.matched(self, candidates: [Candidate]) -> Entry {
  :typed(name) = self else return self
  found = only_one_called(candidates.filter(it => it.is_offered), name)
    else only_one_called(candidates, name)
    else return self
  :known(found)
}

// `texts` is the draft's list, and `on.change` is given its replacement.
pub helper picking(candidates: List<Candidate>, texts: List<Text>, on.change: List<Text>) {
  var typed = ""
  var restarts = 0
  live entries = texts.map(text => Entry.read(candidates, text))
  pub live chips = @entries.map(entry => entry.as_option())

  pub live unmatched =
    @entries.filter_map(entry => if entry is :typed(name) { some(copy name) } else { none })

  pub live options = options_for(candidates, @typed)
  pub live has_typed = not @typed.is_empty()

  // A MultiSelect's text is only cleared by a pick, or by starting it over with a new key.
  pub live field_key = @restarts

  pub fn search(text: Str) { @typed = text.trim() }

  pub fn new_name_of(option: Option) -> Text? {
    :known(candidate) = Entry.read(candidates, option.value).matched(candidates) else return none
    candidate.new_name
  }

  pub fn choose(chosen: [Option]) {
    set_entries(chosen.map(it => Entry.read(candidates, it.value)))
  }

  // MultiSelect's `allows_custom` would do this, but it cuts a name at each comma.
  pub fn take_typed() {
    if not @has_typed { return }
    set_entries(@entries + [Entry.typed(@typed)])
    @typed = ""
    @restarts += 1
  }

  // Says whom an unmatched name stands for. They needn't be among the candidates yet.
  pub fn resolve(name: Text, meant: Candidate) {
    var chosen = copy @entries
    if chosen.find(:typed(name)) is some(at) { chosen[at] = :known(meant) }
    set_entries(chosen)
  }

  fn set_entries(chosen: [Entry]) {
    var distinct = List<Text>()
    for entry in chosen {
      distinct.push_unique(entry.matched(candidates).as_option().value)
    }

    on.change(distinct)
  }
}

// `children` are drawn below the field.
pub view NamePicker(id: HtmlName, label: Str, placeholder: Str, names: picking, children: view()) {
  <div
    class="picker"
    role="presentation"
    on.mousedown={keep_focus(event)}
    on.keydown={
      // If the list had an option to pick, the field is empty by now.
      if event.key == "Enter" and names.has_typed {
        event.prevent_default()
        names.take_typed()
        Window.focus(id)
      }
    }
  >
    <label for={id}>{label}</label>
    <MultiSelect
      key={names.field_key}
      id={id}
      placeholder={placeholder}
      chosen={names.chips}
      options={names.options}
      on.search={names.search(value)}
      on.change={names.choose(value)}
      on.blur={names.take_typed()}
      on.mousedown={event.stop_propagation()}
    >
      view row(option) {
        {option.label}
        if names.new_name_of(option) is some(name) {
          " " <small class="muted">"now {name}"</small>
        }
      }
    </MultiSelect>
    children()
  </div>
}

// Leaving the field turns what's typed into a chip, which could move a button between its press
// and its click.
pub fn keep_focus(press: PointerEvent) { press.prevent_default() }

// Enter picks the first option, so one whose whole name was typed goes there. It's offered as a
// typed entry, since the list would leave out a known one that was chosen already.
fn options_for(candidates: [Candidate], typed: Str) -> List<Option> {
  offered = candidates.filter(it => it.is_offered)
  whole = only_one_called(offered, typed)
  others = offered
    .filter(it => it.id != whole?.id and it.contains(typed))
    .sorted_by(it => not is_whole(it.name, typed))  // for namesakes
    .map(it => Entry.known(it).as_option())
  found = whole else return others
  [Option { ..Entry.typed(typed).as_option(), label: found.name }] + others
}

fn Candidate.contains(self, typed: Str) -> Bool {
  text_search.contains(@name, typed)
    or (@new_name is some(name) and text_search.contains(name, typed))
}

// A name comes before a new name, and there's no telling which of two namesakes was meant.
fn only_one_called(candidates: [Candidate], typed: Str) -> Candidate? {
  var called = candidates.filter(it => is_whole(it.name, typed))
  if called.is_empty() {
    called = candidates.filter(it => it.new_name is some(name) and is_whole(name, typed))
  }

  [found] = called else return none
  found
}

fn is_whole(name: Str, typed: Str) -> Bool { text_search.equals_no_case(name.trim(), typed) }
