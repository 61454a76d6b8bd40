// Where the player's money has come from, and what each invention brings in this year.
import fields
import extra/data_table { column }
import ../rules/earnings { earnings }
import ../rules/game { Game }
import ../rules/inventions { Invention }
import ../rules/workshops { Workshop }
import ../session
import ./invention_card { show_card }
import ./receipts_chart { ReceiptsChart }
import ./standing { caption }
import ./words { pounds }

data Row {
  invention: Invention,
  sales: Int,
  orders: Int,
  royalties: Int,
  lectures: Int,
  owed: Int,
  total: Int,
}

Row is fields.Fields

// There's a row for each of the player's discoveries and finished copies, and for each patent that
// pays them something.
fn rows_of(game: Game) -> List<Row> {
  Invention.all.filter_map(invention => {
    work = try game.registry.discovery(invention)
    earned = earnings(game.registry, game.premises, invention, game.year)
    is_yours = work.owner == :you or work.second_maker() == :you
    if not is_yours and earned.royalties == 0 { return none }
    Row {
      invention,
      sales: earned.sales,
      orders: earned.orders,
      royalties: earned.royalties,
      lectures: earned.lectures,
      owed: -earned.owed,
      total: earned.total(),
    }
  })
}

table Row.amount(self, field: Str) -> Int {
  _ | "sales"     => @sales
  _ | "orders"    => @orders
  _ | "royalties" => @royalties
  _ | "lectures"  => @lectures
  _ | "owed"      => @owed
  _ | _           => @total
}

pub view Accounts() {
  live game = session.game
  live rows = rows_of(@game)
  live columns = [
    column("invention", "In {@game.year}"),
    column("sales", "Sales", numeric: true),
    column("orders", "Orders", numeric: true),
    column("royalties", "Royalties in", numeric: true),
    column("lectures", "Lectures", numeric: true),
    column("owed", "Royalties out", numeric: true),
    column("total", "Total", numeric: true),
  ]
  live table = data_table.table(@rows, row => row.invention.name, @columns, default_sort: "-total")

  <ReceiptsChart/>
  <data_table.Table table={@table} label="Earnings by invention" class="accounts">
    view cell(row, field) {
      if field == "invention" {
        <span>
          <button
            class="link"
            aria-label="Show {row.invention.label}"
            on.click={show_card(row.invention)}
          >
            {row.invention.label}
          </button>
          " "
          <small>
            {caption(@game, row.invention)}
            if @game.registry.works[row.invention].second_maker() == :you { " · your copy" }
          </small>
        </span>
      } else {
        <span class="amount" class.muted={row.amount(field) == 0}>{pounds(row.amount(field))}</span>
      }
    }
  </data_table.Table>
  if @table.page_count > 1 { <data_table.Footer table={@table}/> }
  <p class="footnote">
    "With {pounds(Workshop.you.trade)} from making instruments, that's {pounds(Workshop.you.trade + @rows.sum(row => row.total))} a year."
  </p>
  if @game.is_time_up() {
    <p class="footnote">"Payments have ended, so the sums for {@game.year} are only on paper."</p>
  }
}
