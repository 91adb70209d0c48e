// A field for choosing a member by typing part of their name. Its form gets their id.
import text_search
import widgets/combobox
import ../../src/group { Candidate }

pub view PersonPicker(label: Str, name: HtmlName, people: [Candidate]) {
  var typed = ""
  live options = people
    .filter(person => text_search.contains(person.name, @typed))
    .sorted_by(person => text_search.fold(person.name))
    .map(person => combobox.Option { value: person.id, label: person.name })

  <div>
    <label>
      {label}
      <combobox.SearchableSelect
        name={name}
        options={@options}
        on.search={@typed = value}
        no_options="Nobody by that name"
        not_an_option="Choose someone from the list."
        placeholder="Type a name"
        style.width="100%"
        required
      />
    </label>
  </div>
}
