// The field in which an ecologist gives a new flight's species. Enter has to add just what was
// typed, since a listed species can never be removed. That takes three ways round MultiSelect:
// - Its Enter takes the first option, unless the arrows have moved to another. So the first option
//   is whatever has been typed. If that's nothing, it's drawn as a prompt, and adds nothing.
// - After a paste, it stays on the option that the arrows had moved to, which Enter would then add.
//   So each option's value has the count of pastes, which makes it a new option.
// - It lets an Enter that it has no use for send the form. So Enter's default is always prevented.
import text_search
import widgets/combobox { Option }

// The label of the first option while nothing is typed.
const prompt = ""

// `known` has the species to suggest. A form reads those that are chosen as `species`.
pub view SpeciesPicker(known: List<Text>) {
  var chosen = List<Text>()
  var typed = ""
  var paste_count = 0
  live chips = @chosen.map(name => Option { value: name, label: name })
  live options = names_to_offer(@typed.trim(), known, @chosen)
    .map(name => Option { value: "{@paste_count}\t{name}", label: name })

  fn choose(picked: [Option]) {
    @chosen = Set.of(picked.map(it => it.label).filter(name => name != prompt)).into_list()
  }

  // The fieldset's name has a refusal shown here, and not at the end of the form.
  <fieldset name="species" class="bare">
    <label for="species">"Species to count"</label>
    <combobox.MultiSelect
      id="species"
      name="species"
      allows_custom={true}
      options={@options}
      chosen={@chips}
      on.search={@typed = value}
      on.change={choose(value)}
      on.paste={@paste_count += 1}
      on.keydown={if event.key == "Enter" { event.prevent_default() }}
    >
      view row(option) {
        if option.label == prompt {
          <span class="muted">"Type a name, or pick one below"</span>
        } else if known.has(option.label) {
          {option.label}
        } else {
          "Add “{option.label}”"
        }
      }
    </combobox.MultiSelect>
    <small class="hint">
      "Press Enter after each. A comma also ends a name. Observers pick from this list. You can add to it later, but it's fixed at the first seal."
    </small>
  </fieldset>
}

// What's typed, and then the suggestions. With no suggestions, Enter adds what's typed by itself.
fn names_to_offer(typed: Str, known: [Text], chosen: [Text]) -> List<Text> {
  found = known.filter(name => text_search.contains(name, typed) and not chosen.has(name))
  if found.is_empty() { [] } else { [Text(typed)] + found.filter(name => name != typed) }
}
