// Every message of the trip in a table, beside the story of the one that's chosen.
import browser
import fields
import icons { Icon }
import extra/data_table { column }
import ../recital
import ../rules/message { Delivery, Verdict }
import ../rules/trip { Trip }
import ../wording { age_in_seconds, spoken, story_of, village_of }
import ./notation { Beats }

pub data Entry { number: Int, village: Text, said: Text, drums: Int, age: F64, verdict: Verdict }
pub Entry is fields.Fields

fn entries(trip: Trip) -> List<Entry> {
  List.filled_by(trip.gossip.delivered.size, i => {
    delivery = trip.gossip.delivered[i]
    Entry {
      number: i + 1,
      village: village_of(delivery.message, trip.river),
      said: spoken(delivery.message.words()),
      drums: delivery.message.relay.drums().size,
      age: age_in_seconds(delivery),
      verdict: trip.verdict_on(delivery),
    }
  })
}

pub view GossipList(trip: Trip, chosen: Int, times_chosen: Int, on.choose: Int) {
  live columns = [
    column("number", "No.", width: 72),
    column("said", "Message", width: 160),
    column("village", "From", width: 96),
    column("drums", "Drums", width: 96),
    column("age", "Age", width: 84),
    column("verdict", "On arrival", width: 130),
  ]
  live table = data_table.table(entries(trip), entry => "{entry.number}", @columns, is_paged: false)

  task keep_chosen_in_view {
    restart on times_chosen, @table.sorts

    await next_draw()
    reveal_chosen("{chosen + 1}")
  }

  <div class="gossip">
    if trip.gossip.delivered.get(chosen) is some(delivery) {
      <Story
        trip={trip}
        delivery={delivery}
        index={chosen}
        count={trip.gossip.delivered.size}
        on.choose={on.choose(value)}
      />
    }
    <data_table.Table
      table={@table}
      label="All the gossip"
      empty="You never held a line long enough to be talked about."
      id="messages"
      class="messages"
      cards={false}
    >
      view cell(entry, field) {
        match field {
          "said" => <button
            class="link row-link"
            aria-label="Message {entry.number}: {entry.said}"
            aria-current={if entry.number == chosen + 1 { "true" }}
            on.click={on.choose(entry.number - 1)}
          >
            {entry.said}
          </button>
          "age" => "{entry.age.to_fixed(1)} s"
          "verdict" => <span class="verdict news-{entry.verdict.name}">{entry.verdict.name}</span>
          else => "{@table.cell_text(entry, field)}"
        }
      }
    </data_table.Table>
  </div>
}

// Scrolls the table just far enough to show the chosen row below its headings, or puts it first if
// it's too far off to have been drawn. `Window.reveal_row` would scroll the page too.
fn reveal_chosen(row_id: Str) {
  table = document.element("div#messages")
  highest = table.query_selector("thead")?.get_bounding_client_rect().height else return
  var top = highest
  if table.query_selector("tr:has([aria-current])")?.get_bounding_client_rect() is some(row) {
    lowest = F64(table.client_height) - row.height
    top = max(highest, min(lowest, row.top - table.get_bounding_client_rect().top))
  }

  Window.scroll_to_row("messages", row_id, -top)
}

view Story(trip: Trip, delivery: Delivery, index: Int, count: Int, on.choose: Int) {
  words = delivery.message.words()

  <section class="story">
    <div class="steps">
      <h2>"Message {index + 1} of {count}"</h2>
      <button class="icon small" aria-label="Hear it" on.click={recital.say(words)}>
        <Icon name={icons.volume_2}/>
      </button>
      <button
        class="icon small"
        aria-label="Earlier message"
        on.click={on.choose((index - 1).floor_mod(count))}
      >
        <Icon name={icons.chevron_left}/>
      </button>
      <button
        class="icon small"
        aria-label="Later message"
        on.click={on.choose((index + 1) % count)}
      >
        <Icon name={icons.chevron_right}/>
      </button>
    </div>
    <div aria-live="polite">
      <h3>"“{spoken(words)}” " <Beats beats={delivery.message.relay.current.beats}/></h3>
      <p>{story_of(delivery, trip)}</p>
    </div>
  </section>
}
