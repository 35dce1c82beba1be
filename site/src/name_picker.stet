// A field for choosing several organizations or people by name.
import text_search
import widgets/combobox { MultiSelect, Option }

// One that isn't offered may be chosen already. One with a `new_name` is found by either name.
pub data Candidate { id: Text, name: Text, new_name: Text? = none, is_offered: Bool }

// A name that matches nothing stays among the ids, where the server refuses it. If it were dropped,
// an item could be cleared by someone who should have left for it.
pub helper picking(candidates: List<Candidate>, ids: List<Text>, on.change: List<Text>) {
  var typed = ""
  var restarts = 0
  pub live known = candidates
  pub live entries = ids
  pub live options = options_for(candidates, @typed)
  pub live has_typed = not @typed.is_empty()

  // A MultiSelect's text is only cleared by a pick, or by starting it over with a new key.
  pub live field_key = @restarts

  pub fn search(text: Str) { @typed = text.trim() }

  pub fn choose(chosen: [Text]) {
    var distinct = List<Text>()
    for entry in chosen { distinct.push_unique(find(candidates, entry)?.id else entry) }
    on.change(distinct)
  }

  // MultiSelect's `allows_custom` would do this, but it cuts a name at each comma.
  pub fn take_typed() {
    if not @has_typed { return }
    choose(ids + [@typed])
    @typed = ""
    @restarts += 1
  }
}

// `children` are drawn below the field.
pub view NamePicker(id: HtmlName, label: Str, placeholder: Str, names: picking, children: view()) {
  <div
    class="picker"
    role="presentation"
    on.mousedown={keep_focus(event)}
    on.keydown={
      // If the list had an option to pick, the field is empty by now.
      if event.key == "Enter" and names.has_typed {
        event.prevent_default()
        names.take_typed()
        Window.focus(id)
      }
    }
  >
    <label for={id}>{label}</label>
    <MultiSelect
      key={names.field_key}
      id={id}
      placeholder={placeholder}
      chosen={names.entries.map(entry => as_option(names.known, entry))}
      options={names.options}
      on.search={names.search(value)}
      on.change={names.choose(value.map(option => option.value))}
      on.blur={names.take_typed()}
      on.mousedown={event.stop_propagation()}
    >
      view row(option) {
        {option.label}
        if find(names.known, option.value)?.new_name is some(name) {
          " " <small class="muted">"now {name}"</small>
        }
      }
    </MultiSelect>
    children()
  </div>
}

// Leaving the field turns what's typed into a chip, which could move a button between its press
// and its click.
pub fn keep_focus(press: PointerEvent) { press.prevent_default() }

// Enter picks the first option, so one whose whole name was typed goes there. Its value is what was
// typed, since the list would leave out its id if it were chosen already.
fn options_for(candidates: [Candidate], typed: Str) -> List<Option> {
  offered = candidates.filter(it => it.is_offered)
  whole = only_one_called(offered, typed)
  others = offered
    .filter(it => it.id != whole?.id and it.contains(typed))
    .sorted_by(it => not is_whole(it.name, typed))  // for namesakes
    .map(it => Option { value: it.id, label: it.name })
  if whole is some(found) { [Option { value: typed, label: found.name }] + others } else { others }
}

fn Candidate.contains(self, typed: Str) -> Bool {
  text_search.contains(@name, typed)
    or (@new_name is some(name) and text_search.contains(name, typed))
}

fn as_option(candidates: [Candidate], entry: Str) -> Option {
  Option { value: entry, label: candidates.first_where(it => it.id == entry)?.name else entry }
}

// An entry is an id or a typed name.
fn find(candidates: [Candidate], entry: Str) -> Candidate? {
  candidates.first_where(it => it.id == entry)
    else only_one_called(candidates.filter(it => it.is_offered), entry)
    else only_one_called(candidates, entry)
}

// A name comes before a new name, and there's no telling which of two namesakes was meant.
fn only_one_called(candidates: [Candidate], typed: Str) -> Candidate? {
  var called = candidates.filter(it => is_whole(it.name, typed))
  if called.is_empty() {
    called = candidates.filter(it => it.new_name is some(name) and is_whole(name, typed))
  }

  [found] = called else return none
  found
}

fn is_whole(name: Str, typed: Str) -> Bool { text_search.equals_no_case(name.trim(), typed) }
