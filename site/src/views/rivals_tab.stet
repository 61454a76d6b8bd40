// The Rivals tab: how the six workshops compare, and what each rival is up to.
import fields
import extra/data_table { column }
import ../rules/game { Game, goodwill_years }
import ../rules/income
import ../rules/rivals
import ../rules/workshops { Workshop }
import ../session
import ./words { pounds }

data Row { workshop: Workshop, plans: Text, cash: Int, renown: Int, fortune: Int }
Row is fields.Fields

pub view RivalsTab() {
  live game = session.game
  live rows = Workshop.all.map(workshop => Row {
    workshop,
    plans: plans_of(@game, workshop),
    cash: @game.cash(workshop),
    renown: income.renown(@game.registry, workshop),
    fortune: @game.fortune(workshop),
  })

  live columns = [
    column("workshop", "Workshop"),
    column("plans", if @game.is_time_up() { "Discoveries" } else { "This year" }, sortable: false),
    column("cash", "Cash", numeric: true),
    column("renown", "Renown", numeric: true),
    column("fortune", "Fortune", numeric: true),
  ]
  live table = data_table.table(@rows, row => row.workshop.name, @columns, default_sort: "-fortune")

  <data_table.Table table={@table} label="Standings" class="standings">
    view cell(row, field) {
      match field {
        "workshop" => <Name workshop={row.workshop}/>
        "plans" => <span class="plans">{row.plans}</span>
        "cash" => <span class="cash">{pounds(row.cash)}</span>
        "renown" => <span class="renown">{row.renown}</span>
        else => <span class="fortune">{pounds(row.fortune)}</span>
      }
    }
  </data_table.Table>
  <p class="footnote">
    "A fortune is cash, plus {goodwill_years} years of today's sales and lectures. A rival with a free bench takes the project with the best return among those it can afford, but you pick first."
  </p>
}

view Name(workshop: Workshop) {
  <span class="who" data-owner={workshop.name}>
    <strong>{workshop.label}</strong>
    if workshop.specialty is some(branch) {
      <small>"{character(workshop)} Gets {branch.name} cheaply."</small>
    }
  </span>
}

table character(rival: Workshop) -> Str {
  :quill   => "Publishes everything."
  :thorne  => "Hoards what sells for seven years, then patents."
  :bellamy => "Patents everything."
  :voss    => "Patents devices, and publishes the rest."
  :okoro   => "Publishes, but holds a device for three years."
  :you     => ""
}

fn plans_of(game: Game, workshop: Workshop) -> Text {
  registry = game.registry
  if game.is_time_up() { return "{registry.discoveries_of(workshop).size}" }
  at_work = registry.experiments_of(workshop).map(invention => Text(invention.label))
  copies = registry.copies_of(workshop)
    .map(invention => words.owned(registry.works[invention].owner, invention))
  var benches = List<Text>()
  if not at_work.is_empty() { benches.push("At work on {words.listed(at_work)}") }
  if not copies.is_empty() { benches.push("Copying {words.listed(copies)}") }
  if not benches.is_empty() { return benches.join(". ") }
  if workshop == :you { return "Nothing on the bench" }

  if rivals.choose(registry, workshop, game.cash(workshop), game.year) is some(best) {
    percent = rivals.return_on(registry, workshop, best, game.year).percent()
    project: Text = if registry.works.has(best) {
      "to copy {words.owned(registry.works[best].owner, best)}"
    } else {
      best.label
    }

    return "Wants {project}, for a return of {percent}%"
  }

  has_options = rivals.choose(registry, workshop, Int.max_value(), game.year) is not none
  if has_options { "Saving up" } else { "Has nothing to pursue" }
}
