// Sets the next port and what calls use, either for a new voyage or for the one under way.
import time
import ../rules/voyage { Rates, Voyage }
import ../ship
import ../typed_size { read_weight }
import ../words
import ./form { FormButtons, FormDialog, NameField, SizeField, to_date }

type Editing = nothing | new | current

var editing = Editing.nothing

pub fn start_voyage() { @editing = :new }

pub fn edit_voyage() { @editing = :current }

pub view VoyageEditor() {
  match @editing {
    :nothing => {}
    :new => <VoyageForm voyage={none} key={0}/>
    :current => <VoyageForm voyage={ship.voyage} key={1}/>
  }
}

view VoyageForm(voyage: Voyage?) {
  var port = voyage?.port else ""
  var port_date: time.Date? = voyage.map(it => to_date(it.port_day))
  var video = words.size((voyage?.rates else Rates {}).video)
  var voice = words.size((voyage?.rates else Rates {}).voice)
  var has_tried = false

  fn save() {
    @has_tried = true
    (some(date), some(video_rate), some(voice_rate)) =
      (@port_date, read_weight(@video), read_weight(@voice)) else return
    (name, port_day) = (@port.trim(), date.day_number())
    rates = Rates { video: video_rate, voice: voice_rate }
    if voyage is none {
      ship.leave_sample(name, port_day, rates)
    } else if not await ship.make(:set_route(name, port_day, rates)) {
      return
    }

    @editing = :nothing
  }

  <FormDialog
    title={if voyage is none { "Start your voyage" } else { "Your voyage" }}
    on.close={@editing = :nothing}
  >
    <form on.submit={await save()}>
      <div class="pair">
        <NameField label="Next port" text={edit @port} placeholder="Rotterdam"/>
        <label>"Day you arrive" <input required type="date" value={edit @port_date}/></label>
        <SizeField
          label="Video, per minute"
          text={edit @video}
          is_wrong={@has_tried and read_weight(@video) is none}
        />
        <SizeField
          label="Voice, per minute"
          text={edit @voice}
          is_wrong={@has_tried and read_weight(@voice) is none}
        />
      </div>
      <small class="muted">
        "Calls use more data in some apps than others. To find your rates, compare your balance before and after a call."
        if voyage is none {
          " The sample goes when you save, with any changes that you made to it."
        }
      </small>
      <FormButtons submit="Save voyage" on.cancel={@editing = :nothing}>
        if voyage is not none {
          <button
            type="button"
            class="ghost danger remove"
            on.click={if await ship.start_over() { @editing = :nothing }}
          >
            "Start over"
          </button>
        }
      </FormButtons>
    </form>
  </FormDialog>
}
