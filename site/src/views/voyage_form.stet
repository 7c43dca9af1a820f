// Sets the next port and what calls use, either for a new voyage or for the one under way.
import time
import ../rules/voyage { Rates, Route }
import ../ship
import ../typed_size { read_weight }
import ../words
import ./form { FormButtons, FormDialog, NameField, SizeField, to_date }

type Editing = nothing | new | current(Route)

var editing = Editing.nothing

pub fn start_voyage() { @editing = :new }

pub fn edit_voyage() { @editing = :current(ship.voyage.route()) }

pub view VoyageEditor() {
  match @editing {
    :nothing => {}
    :new => <VoyageForm route={none} key={0}/>
    :current(route) => <VoyageForm route={route} key={1}/>
  }
}

view VoyageForm(route: Route?) {
  var port = route?.port else ""
  var port_date: time.Date? = route.map(it => to_date(it.port_day))
  var video = words.size((route?.rates else Rates {}).video)
  var voice = words.size((route?.rates else Rates {}).voice)
  var has_tried = false

  fn save() {
    @has_tried = true
    (some(date), some(video_rate), some(voice_rate)) =
      (@port_date, read_weight(@video), read_weight(@voice)) else return
    rates = Rates { video: video_rate, voice: voice_rate }
    saved = Route { port: @port.trim(), port_day: date.day_number(), rates }
    if route is some(seen) {
      if not await ship.make(:set_route(saved, seen)) { return }
    } else {
      ship.leave_sample(saved)
    }

    @editing = :nothing
  }

  <FormDialog
    title={if route is none { "Start your voyage" } else { "Your voyage" }}
    on.close={@editing = :nothing}
  >
    <form on.submit={await save()}>
      <div class="pair">
        <NameField label="Next port" text={edit @port} placeholder="Rotterdam"/>
        <label>"Day you arrive" <input required type="date" value={edit @port_date}/></label>
        <SizeField
          label="Video, per minute"
          text={edit @video}
          is_wrong={@has_tried and read_weight(@video) is none}
        />
        <SizeField
          label="Voice, per minute"
          text={edit @voice}
          is_wrong={@has_tried and read_weight(@voice) is none}
        />
      </div>
      <small class="muted">
        "Calls use more data in some apps than others. To find your rates, compare your balance before and after a call."
        if route is none {
          " The sample goes when you save, with any changes that you made to it."
        }
      </small>
      <FormButtons submit="Save voyage" on.cancel={@editing = :nothing}>
        if route is not none {
          <button
            type="button"
            class="ghost danger remove"
            on.click={if await ship.start_over() { @editing = :nothing }}
          >
            "Start over"
          </button>
        }
      </FormButtons>
    </form>
  </FormDialog>
}
