// Finds a fragment as its number or description is typed, and then offers its edges.
import widgets/combobox { Combobox }
import /share/fragments { FragmentId, Label }
import /share/searches { search_text }
import /src/catalog { Record }
import ./parts { provenance }

// `record` is that of `id`, once it has come.
pub view EdgePicker(name: Str, record: Record?, edit id: FragmentId?, edit label: Text) {
  var typed: Text? = none
  live matches = Server.catalog.suggest(search_text(@typed else ""))

  <div class="picker">
    <label>
      "{name} fragment"
      <Combobox
        text={@typed else record?.details.number else ""}
        options={@matches else []}
        mode={:auto_highlight}
        no_options={if @matches is none { "Searching…" } else { "No fragment matches that." }}
        placeholder="Museum number or description"
        on.input={(@typed, @id, @label) = (some(value), none, "")}
        on.pick={(@typed, @id, @label) = (none, some(value.id), "")}
      >
        view row(listing) {
          <div class="suggestion">
            <b>{listing.details.number}</b>
            <small class="muted">{provenance(listing.details)}</small>
            <small class="excerpt" dir="auto">{listing.details.description}</small>
          </div>
        }
      </Combobox>
    </label>
    if record is some(found) {
      <EdgeChoices
        name="{name} fragment"
        record={found}
        chosen={@label}
        on.choose={@label = value}
      />
    }
  </div>
}

pub view EdgeChoices(name: Str, record: Record, chosen: Str, on.choose: Label) {
  <div class="row edge-choices" role="group" aria-label="{name}'s edge">
    <span class="muted">"Which edge?"</span>
    for state in record.edges key state.edge.label {
      <button
        type="button"
        class="small"
        aria-label="{record.details.number} edge {state.edge.label}"
        aria-pressed={chosen == state.edge.label}
        on.click={on.choose(state.edge.label)}
      >
        <b>{state.edge.label}</b>
        if state.join is none { " {state.edge.side.name}" } else { " taken" }
      </button>
    }
  </div>
}
