// The organizers' choice of the club's time zone.
import editing { Draft }
import text_search
import widgets/combobox { Option, SelectField }
import widgets/toasts
import ../../src/time_zone { Setting }

pub view TimeZoneForm(setting: Setting) {
  var draft = Draft.of(some(setting.chosen))
  var search = ""
  live matches =
    setting.choices.map(zone => option(zone)).filter(it => text_search.contains(it.label, @search))

  <form
    class="row"
    edits={edit @draft}
    key={1}
    on.submit={
      await Server.time_zone.choose(form)
      toasts.show("The time zone is set.", kind: :success)
    }
  >
    <div>
      <SelectField
        value={edit @draft}
        aria-label="Time zone"
        options={@matches}
        saved={option(setting.chosen)}
        required
        on.search={@search = value}
      />
    </div>
    <button>"Set time zone"</button>
  </form>
}

fn option(zone: Str) -> Option { Option { value: zone, label: zone.replace("_", " ") } }
