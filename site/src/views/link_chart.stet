// The chart of every link, on which the player draws or crosses out each one.
import fields
import icons { Icon }
import extra/data_table
import ../art/figures { Portrait }
import ../art/scraps { Morsel }
import ../game
import ../help
import ../rules/cast { Food, Visitor }
import ../rules/web { Link }
import ../web_layout { Node, link_to }
import ../words

data Line { visitor: Visitor }
Line is fields.Fields

pub view LinkChart() {
  <div class="chart" role="group" aria-label="Chart of links">
    <Grid title="Who takes what" targets={Food.all.map(it => Node.food(it))}/>
    <Grid title="Who scares whom" targets={Visitor.all[1..].map(it => Node.visitor(it))}/>
    <p class="how">"Each press on a box draws, crosses out or clears its link."</p>
  </div>
}

// A row for each visitor that could have a link to one of the targets.
view Grid(title: Str, targets: [Node]) {
  live lines = Visitor.all
    .filter(visitor => targets.any(target => link_to(visitor, target).is_possible()))
    .map(visitor => Line { visitor })
  live columns = [data_table.column("visitor", "Visitor", sortable: false)]
    + targets.map(target => data_table.column(target.label(), target.label(), has_data: false))
  live table = data_table.table(@lines, line => line.visitor.name, @columns)

  <div>
    <h3>{title}</h3>
    <data_table.Table table={@table} label={title} cards={false}>
      view header(index, column) {
        <th scope="col">
          if targets.get(index - 1) is some(target) {
            <Heading node={target}/>
          } else {
            <span class="sr-only">{column.label}</span>
          }
        </th>
      }
      view cell(line, field) {
        if targets.first_where(it => it.label() == field) is some(target) {
          link = link_to(line.visitor, target)
          if link.is_possible() { <Box link={link}/> }
        } else {
          <Heading node={:visitor(line.visitor)}/>
        }
      }
    </data_table.Table>
  </div>
}

view Heading(node: Node) {
  <span class="heading" role="img" aria-label={node.label()}>
    match node {
      :visitor(visitor) => <Portrait visitor={visitor}/>
      :food(food) => <Morsel food={food}/>
    }
  </span>
}

view Box(link: Link) {
  live mark = game.chart.mark(link)

  <button
    class="plain box {@mark.name} from-{link.source().name}"
    class.named={help.shown_hint is some(:named(fact, _)) and fact.link == link}
    aria-label="{words.link_in_chart(link)}: {@mark.label}"
    on.click={game.set_mark(link, @mark.next())}
  >
    match @mark {
      :blank => {}
      :drawn => <Icon name={icons.check}/>
      :crossed => <Icon name={icons.x}/>
    }
  </button>
}
