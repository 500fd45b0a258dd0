// Every message of the trip in a table, beside the story of the one that's chosen.
import browser
import fields
import icons { Icon }
import extra/data_table { column }
import ../recital
import ../rules/message { Delivery, Verdict }
import ../rules/trip { Trip }
import ../wording { age_in_seconds, spoken, story_of, village_of }
import ./notation { Beats }

pub data Entry { number: Int, village: Text, said: Text, drums: Int, age: F64, verdict: Verdict }
pub Entry is fields.Fields

fn entries(trip: Trip) -> List<Entry> {
  List.filled_by(trip.gossip.delivered.size, i => {
    delivery = trip.gossip.delivered[i]
    Entry {
      number: i + 1,
      village: village_of(delivery.message, trip.river),
      said: spoken(delivery.message.words()),
      drums: delivery.message.relay.drums().size,
      age: age_in_seconds(delivery),
      verdict: trip.verdict_on(delivery),
    }
  })
}

pub view GossipList(trip: Trip, chosen: Int, times_chosen: Int, on.choose: Int) {
  live columns = [
    column("number", "No.", width: 72),
    column("said", "Message", width: 160),
    column("village", "From", width: 96),
    column("drums", "Drums", width: 96),
    column("age", "Age", width: 84),
    column("verdict", "On arrival", width: 130),
  ]
  live table = data_table.table(entries(trip), entry => "{entry.number}", @columns, is_paged: false)

  task keep_chosen_in_view {
    restart on times_chosen, @table.sorts

    await next_draw()
    if @table.positions.find(chosen) is some(place) { reveal_row(place) }
  }

  <div class="gossip">
    if trip.gossip.delivered.get(chosen) is some(delivery) {
      <Story
        trip={trip}
        delivery={delivery}
        index={chosen}
        count={trip.gossip.delivered.size}
        on.choose={on.choose(value)}
      />
    }
    <data_table.Table
      table={@table}
      label="All the gossip"
      empty="You never held a line long enough to be talked about."
      id="messages"
      class="messages"
      cards={false}
    >
      view cell(entry, field) {
        match field {
          "said" => <button
            class="link row-link"
            aria-label="Message {entry.number}: {entry.said}"
            aria-current={if entry.number == chosen + 1 { "true" }}
            on.click={on.choose(entry.number - 1)}
          >
            {entry.said}
          </button>
          "age" => "{entry.age.to_fixed(1)} s"
          "verdict" => <span class="verdict news-{entry.verdict.name}">{entry.verdict.name}</span>
          else => "{@table.cell_text(entry, field)}"
        }
      }
    </data_table.Table>
  </div>
}

// Scrolls the table just far enough to show a row below its headings. `Window.reveal_row` would
// scroll the page too. The row may not be drawn yet, but they're all the same height.
fn reveal_row(place: Int) {
  box = document.element("div#messages")
  headings = box.query_selector("thead")?.get_bounding_client_rect().height else return
  row = box.query_selector("tr:has(.row-link)")?.get_bounding_client_rect().height else return
  at_top = row * F64(place)
  at_bottom = at_top + headings + row - F64(box.client_height)
  box.scroll_top = min(at_top, max(at_bottom, box.scroll_top))
}

view Story(trip: Trip, delivery: Delivery, index: Int, count: Int, on.choose: Int) {
  words = delivery.message.words()

  <section class="story">
    <div class="steps">
      <h2>"Message {index + 1} of {count}"</h2>
      <button class="icon small" aria-label="Hear it" on.click={recital.say(words)}>
        <Icon name={icons.volume_2}/>
      </button>
      <button
        class="icon small"
        aria-label="Earlier message"
        on.click={on.choose((index - 1).floor_mod(count))}
      >
        <Icon name={icons.chevron_left}/>
      </button>
      <button
        class="icon small"
        aria-label="Later message"
        on.click={on.choose((index + 1) % count)}
      >
        <Icon name={icons.chevron_right}/>
      </button>
    </div>
    <div aria-live="polite">
      <h3>"“{spoken(words)}” " <Beats beats={delivery.message.relay.current.beats}/></h3>
      <p>{story_of(delivery, trip)}</p>
    </div>
  </section>
}
