// The home screen's lists of the gigs that are on, and those that have ended.
import fields
import extra/data_table
import widgets/relative_time { RelativeTime }
import ../../src/my_gigs { Listing }
import ./pieces { listed }

pub view OpenGigs(listings: [Listing]) {
  live open = listings.filter(listing => listing.progress is not :ended(_, _))

  <h2>"On now"</h2>
  if @open.is_empty() {
    <p class="empty">"You aren't in a line. Host a gig, or ask a friend for their code."</p>
    return
  }
  <ul class="card list open-gigs">
    for listing in @open {
      <li>
        <div>
          <a href="/gigs/{listing.code}">"{listing.host}'s gig"</a>
          <small>{listed(listing.crew)}</small>
        </div>
        match listing.progress {
          :lining_up => <span class="badge">"Lining up"</span>
          :your_lift => <span class="badge warning">"Your lift"</span>
          else => <span class="badge success">"Under way"</span>
        }
      </li>
    }
  </ul>
}

data PastGig { code: Text, title: Text, crew: Text, is_won: Bool, wasted: Int, created: Moment }

PastGig is fields.Fields

fn past_gig(listing: Listing) -> PastGig? {
  :ended(is_won, wasted) = listing.progress else return none
  title = "{listing.surfer.label} at the {listing.venue.label}"
  PastGig {
    code: listing.code,
    title,
    crew: listed(listing.crew),
    is_won,
    wasted,
    created: listing.created,
  }
}

pub view PastGigs(listings: [Listing]) {
  live past = listings.filter_map(past_gig)
  live columns = [
    data_table.column("title", "Gig"),
    data_table.column("crew", "Crew"),
    data_table.column("is_won", "Ending"),
    data_table.column("created", "When"),
    data_table.column("wasted", "Wasted effort"),
  ]
  live table = data_table.table(@past, gig => gig.code, @columns)

  if @past.is_empty() { return }
  <hgroup>
    <h2>"Past gigs"</h2>
    <p>"{@past.count(gig => gig.is_won)} of {@past.size} made the stage."</p>
  </hgroup>
  <data_table.Table table={@table} label="Past gigs">
    view cell(gig, field) {
      match field {
        "title" => <a class="row-link" href="/gigs/{gig.code}">{gig.title}</a>
        "is_won" if gig.is_won => <span class="held">"Made the stage"</span>
        "is_won" => <span class="fell">"Hit the floor"</span>
        "created" => <RelativeTime at={gig.created} is_past={true}/>
        else => "{@table.cell_text(gig, field)}"
      }
    }
  </data_table.Table>
  if @table.page_count > 1 { <data_table.Footer table={@table}/> }
}
