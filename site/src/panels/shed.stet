// The things to plant. The saplings' buttons line up into a calendar of their blossom weeks.
// While a hill is being made, these are for its ground, and there's no end to them.
import icons { Icon }
import ../board
import ../hands { Tool }
import ../making
import ../rules/orchard { Piece }
import ../rules/varieties { Variety, all_weeks }
import ../scene/fruit { AppleIcon }
import ../scene/sprites { Sprite }
import ../wording { title_of }

pub view Shed() {
  // A variety that only grows as an old tree is listed too, since its weeks matter as much.
  live varieties = Variety.all.filter(
    variety => board.plan.offers(:tree(variety)) or board.plan.fixed.values().has(:tree(variety))
  )
  live title = if making.is_open { "The ground" } else { "The shed" }

  <section class="sheet shed" class.for-ground={making.is_open} aria-label={@title}>
    <header class="calendar-row">
      <h2>{@title}</h2>
      <span class="weeks" aria-hidden="true">
        <span class="weeks-title">"Blossom week"</span>
        for week in all_weeks { <span>{week}</span> }
      </span>
    </header>
    for variety in @varieties key variety.name { <Sapling variety={variety}/> }
    <div class="fittings">
      <Fitting piece={:hive}/>
      <Hedges/>
      <Fitting piece={:press}/>
      if making.is_open {
        <Fitting piece={:boulder}/>
        <Fitting piece={:long_grass}/>
      }
      <ToolButton tool={:spade} class="fitting" aria-label="Dig up">
        <Icon name={icons.shovel} class="spade"/>
        "Dig up"
      </ToolButton>
    </div>
  </section>
}

view Sapling(variety: Variety) {
  <ToolButton
    tool={:plant(:tree(variety))}
    class="calendar-row is-{variety.name}"
    aria-label={variety.title}
    aria-describedby="about-{variety.name} stock-{variety.name}"
  >
    <AppleIcon variety={variety}/>
    <span class="name">{variety.title} <small>" {variety.taste.name}"</small></span>
    <span class="weeks">
      for week in all_weeks {
        <span class="week" class.blooms={variety.blooms_in(week)}></span>
      }
    </span>
    <span id="about-{variety.name}" hidden>
      "{variety.taste.title}. Blooms in weeks {variety.first_week} to {variety.last_week}."
    </span>
    <Remaining piece={:tree(variety)}/>
  </ToolButton>
}

view Fitting(piece: Piece) {
  <ToolButton
    tool={:plant(piece)}
    class="fitting"
    aria-label={title_of(piece)}
    aria-describedby="stock-{stock_name(piece)}"
  >
    <svg viewBox="-42 -36 84 72" aria-hidden="true"><Sprite piece={piece}/></svg>
    {title_of(piece)}
    if piece is not :hedge(_) { <Remaining piece={piece}/> }
  </ToolButton>
}

// A hedge can be planted either way round, so the two buttons have one count between them.
view Hedges() {
  <div class="hedges" role="group" aria-label="Hedges">
    <Fitting piece={:hedge(:left)}/>
    <Fitting piece={:hedge(:right)}/>
    <Remaining piece={:hedge(:left)}/>
  </div>
}

fn stock_name(piece: Piece) -> Str {
  if piece is :hedge(_) { "hedge" } else { piece.word() }
}

view Remaining(piece: Piece) {
  live count = board.plan.remaining(piece)

  if making.is_open { return }

  <span id="stock-{stock_name(piece)}" class="stock" class.used-up={@count == 0}>
    "×{@count}" if piece is :hedge(_) { " shared" }
  </span>
}

view ToolButton(tool: Tool, children: view(), ...button) {
  <button
    ...
    class="plain tool"
    aria-pressed={hands.tool == tool}
    disabled={not hands.can_pick(tool)}
    on.click={hands.pick(tool)}
  >
    children()
  </button>
}
