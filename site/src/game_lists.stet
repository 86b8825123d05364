// A builder's games: those that are under way, and those that are over.
import fields
import locale
import extra/data_table
import ../../src/lobby { ListedGame }
import ./verdict { pebbles }

pub view OpenGames(games: [ListedGame]) {
  live open = games
    .filter(game => game.stage is not :finished(_) | :abandoned)
    .sorted_by(game => game.stage is not :own_move(_))

  if not @open.is_empty() {
    <ul class="games" aria-label="Games under way">
      for game in @open { <li><OpenGame game={game}/></li> }
    </ul>
  }
}

view OpenGame(game: ListedGame) {
  live round = match game.stage {
    :own_move(round) | :partners_move(round) => round
    else => 0
  }

  <a class="card" href="/games/{game.id}">
    if game.stage is :inviting {
      <h3>"No partner yet"</h3>
      <span class="badge">"Invite a friend"</span>
      <p>"{game.spans} spans each"</p>
    } else {
      is_own_move = game.stage is :own_move(_)
      <h3>"With {game.partner}"</h3>
      <span class="badge" class.primary={is_own_move}>
        if is_own_move { "Your move" } else { "Their move" }
      </span>
      <p>"Round {@round} of {game.spans}"</p>
    }
    <progress max={game.spans} value={max(0, @round - 1)} aria-hidden="true"></progress>
  </a>
}

// `miss` is none for a game that was abandoned.
data PastGame { id: Text, partner: Text, dealt: Moment, spans: Int, miss: Int? }

PastGame is fields.Fields

fn past(game: ListedGame) -> PastGame? {
  miss: Int? = match game.stage {
    :finished(miss) => miss
    :abandoned => none
    else => return none
  }

  PastGame { id: game.id, partner: game.partner, dealt: game.hosted_at, spans: game.spans, miss }
}

pub view PastGames(games: [ListedGame]) {
  live rows = games.filter_map(game => past(game))
  live misses = @rows.filter_map(row => row.miss)
  live columns = [
    data_table.column("partner", "Partner"),
    data_table.column("dealt", "Dealt"),
    data_table.column("spans", "Spans each", numeric: true),
    data_table.column("miss", "Miss", numeric: true),
  ]
  live table = data_table.table(@rows, row => row.id, @columns, default_sort: "-dealt")

  if not @rows.is_empty() {
    <section>
      <h2>"Past games"</h2>
      if not @misses.is_empty() { <Record misses={@misses}/> }
      <data_table.Table table={@table} label="Past games">
        view cell(row, field) {
          match field {
            "partner" => <a class="row-link" href="/games/{row.id}">{row.partner}</a>
            "dealt" => "{locale.moment_date(row.dealt)}"
            "miss" => <Miss miss={row.miss}/>
            else => "{@table.cell_text(row, field)}"
          }
        }
      </data_table.Table>
      if @table.page_count > 1 { <data_table.Footer table={@table}/> }
    </section>
  }
}

view Record(misses: [Int]) {
  <dl class="stats">
    <div><dt>"Bridges finished"</dt><dd>"{misses.size}"</dd></div>
    <div><dt>"Exact meetings"</dt><dd>"{misses.count(miss => miss == 0)}"</dd></div>
    <div>
      <dt>"Average miss"</dt>
      <dd>"{(F64(misses.sum()) / F64(misses.size)).to_fixed(1)} pebbles"</dd>
    </div>
  </dl>
}

view Miss(miss: Int?) {
  match miss {
    none => <span class="badge">"Abandoned"</span>
    some(0) => <span class="badge success">"Exact"</span>
    some(count) => <span class="badge warning">{pebbles(count)}</span>
  }
}
