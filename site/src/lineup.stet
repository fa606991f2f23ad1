// The line in the lobby, which the host can put in order.
import avatar { Avatar }
import icons { Icon }
import extra/sortable { Sortable }
import widgets/dialog
import ../../share/game { max_crew }
import ../../src/gigs { Bill, Member }
import ../../src/lobby

pub view Lineup(bill: Bill, is_host: Bool) {
  <div class="card stack lineup">
    <hgroup>
      <h2>"The line"</h2>
      <p>
        "From the back wall to the stage. "
        if bill.line.size < bill.venue.places {
          "Once the surfer has passed you, you run round to the front."
        }
      </p>
    </hgroup>
    if is_host {
      <HostsLine bill={bill}/>
      <button
        disabled={bill.line.size == max_crew}
        on.click={await Server.lobby.add_roadie(bill.code)}
      >
        <Icon name={icons.bot}/>"Add a roadie"
      </button>
      <small class="muted">
        "Roadies are played by the server, and can't see your cards either."
      </small>
    } else {
      <ul class="list">
        for member in bill.line { <li><Who member={member}/></li> }
      </ul>
    }
  </div>
}

// A move shows at once, and goes back if the server refuses it.
pub fn with_pending_moves(line: [Member]) -> List<Member> {
  var moved: List<Member> = line
  for call in Server.lobby.move.pending {
    from = moved.find_where(it => it.id == call.args.fan_id) else continue
    member = moved.remove(from)
    moved.insert(moved.find_where(it => call.args.before_id == it.id) else moved.size, member)
  }

  moved
}

view HostsLine(bill: Bill) {
  var asked_about: Member? = none
  live line = with_pending_moves(bill.line)

  action remove(id: Text) {
    skip if running for id

    await Server.lobby.remove(bill.code, id)
  }

  // A row's own handler would lose this question if that person left while it was open.
  task confirm_removal {
    run while @asked_about is not none

    member = @asked_about else return
    is_sure = await dialog.confirm(
      "Remove {member.name}?",
      detail: "They won't be able to rejoin this gig.",
      accept: "Remove",
      is_destructive: true,
    )

    if is_sure { remove(member.id) }
    @asked_about = none
  }

  <Sortable
    items={@line}
    id={member => member.id}
    name={member => member.name}
    label="The line"
    on.move={Server.lobby.move(bill.code, value.id, value.before)}
  >
    view row(member) {
      <Who member={member}/>
      if not member.is_host {
        <button
          class="ghost icon end"
          aria-label="Remove {member.name}"
          on.click={
            if member.presence == :roadie { remove(member.id) } else { @asked_about = member }
          }
        >
          <Icon name={icons.x}/>
        </button>
      }
    }
  </Sortable>
}

view Who(member: Member) {
  <Avatar name={member.name}/>
  <strong>{member.name}</strong>
  if member.is_you { <span class="badge warning">"you"</span> }
  if member.is_host { <span class="badge primary">"host"</span> }
  if member.presence == :roadie { <span class="badge">"roadie"</span> }
}
