// The routes that read a board's standings.
import error
import json { Json }
import time
import server/http { Request, SignedIn }
import server/verbs { Verbs }
import ./access { Player }
import ./board { Entrants }
import ./circle { CircleEntry }
import ./names { Name }
import ./paging { Paging }
import ./rankings { Entry, RankingId }
import ./ready_board { OnDay, ReadyBoard }
import ./state { State, database }

pub fn add_routes(edit router: http.Router<Text>) {
  router.read("GET /boards/:board/leaders", leaders)
  router.read("GET /boards/:board/nearby", nearby)
  router.read("GET /boards/:board/friends", among_friends)
  router.read("GET /boards/:board/movement", movement)
}

// The name under which a player appears now on a board of players or of teams.
fn entrant_of(state: State, ranks: Entrants, player: Str) -> Text? {
  match ranks {
    :players => player
    :teams => state.rosters.team_now(player)
  }
}

// Which player or team to look up. A player who doesn't say gets their own standing, or their
// team's.
data OfEntrant is http.Query { name: Name? }

fn OfEntrant.entrant(self, state: State, ranks: Entrants, asking_player: Text?) -> Text? {
  if @name is some(name) { return name }
  entrant_of(state, ranks, error.check_field("name", asking_player, "is needed"))
}

// `ranked` is how many are in the whole ranking.
data Leaders is Json { ranked: Int, entries: List<Entry>, next: Text? }

fn leaders(_: SignedIn<Text>, request: Request, board: Name, on: OnDay, paging: Paging) -> Leaders {
  today = time.date(Clock.now())
  database.read(request, state => {
    ready = ReadyBoard.find(state, board)
    (ranking, page) = ready.page("leaders", on, today, paging, (ranking, cursor, limit) => {
      state.rankings.leaders(ranking, cursor, limit)
    })

    Leaders { ranked: state.rankings.size(ranking), entries: page.items, next: page.next }
  })
}

type Radius = Int where 0 <= it <= 100
data Reach is http.Query { radius: Radius = 5 }

data Neighborhood is Json { name: Text?, ranked: Int, entries: List<Entry> }

fn nearby(
  caller: SignedIn<Text>,
  request: Request,
  board: Name,
  on: OnDay,
  about: OfEntrant,
  reach: Reach,
) -> Neighborhood {
  (today, player) = (time.date(Clock.now()), access.player_name(caller))
  database.read(request, state => {
    ready = ReadyBoard.find(state, board)
    ranking = ready.ranking(on, today)
    name = about.entrant(state, ready.definition.ranks, player)
    entries = name.map(found => state.rankings.around(ranking, found, reach.radius)) else []
    Neighborhood { name, ranked: state.rankings.size(ranking), entries }
  })
}

data Circle is Json { ranked: Int, entries: List<CircleEntry> }

// The player and their friends, or on a board of teams, the teams that they're in now.
fn among_friends(player: Player, request: Request, board: Name, on: OnDay) -> Circle {
  (today, own_name) = (time.date(Clock.now()), player.name)
  database.read(request, state => {
    ready = ReadyBoard.find(state, board)
    ranking = ready.ranking(on, today)
    people = state.friends_of(own_name) + [own_name]
    entrants = Set.of(people.filter_map(name => entrant_of(state, ready.definition.ranks, name)))
    entries = entrants.filter_map(name => state.rankings.find(ranking, name))
    Circle { ranked: state.rankings.size(ranking), entries: circle.ranked(entries) }
  })
}

// `places_gained` is negative for a fall, and none unless they're ranked on both days.
data Movement { name: Text?, today: Entry?, yesterday: Entry?, places_gained: Int? }
Movement is Json { writes_null = true }

fn movement(
  caller: SignedIn<Text>,
  request: Request,
  board: Name,
  on: OnDay,
  about: OfEntrant,
) -> Movement {
  (today, player) = (time.date(Clock.now()), access.player_name(caller))
  database.read(request, state => {
    ready = ReadyBoard.find(state, board)
    ranking = ready.ranking(on, today)
    name = about.entrant(state, ready.definition.ranks, player)
      else return Movement { name: none, today: none, yesterday: none, places_gained: none }

    now = state.rankings.find(ranking, name)
    yesterday = match ready.definition.period {
      :daily => find_on_previous_day(state, ranking, name)
      :season(_) => state.rankings.find_yesterday(ranking, name, today)
    }

    Movement { name, today: now, yesterday, places_gained: places_gained(yesterday, now) }
  })
}

fn find_on_previous_day(state: State, ranking: RankingId, name: Str) -> Entry? {
  state.rankings.find(RankingId { ..ranking, start: try ranking.start.plus_days(-1) }, name)
}

fn places_gained(before: Entry?, after: Entry?) -> Int? { (try before).rank - (try after).rank }
