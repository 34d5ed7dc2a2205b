// The form for a hill that's being made. Its ground is planted in the picture.
import icons { Icon }
import ../making
import ../rules/drafts {
  DraftOrder, all_wishes, longest_customer, longest_story, longest_title, most_apples, most_in_shed,
  most_orders,
}
import ../rules/plans { Supply, shed_supplies }
import ../rules/varieties { Taste }
import ../wording { title_of_supply, title_of_wish }
import ./shed { Shed }

pub view Maker() {
  <Naming/>
  <Shed/>
  <section class="sheet form" aria-label="The shed">
    <h2>"The shed"</h2>
    <p class="muted">"What a player will have to plant."</p>
    <div class="counts">
      for i, supply in shed_supplies key i { <Count number={i} supply={supply}/> }
    </div>
  </section>
  <Orders/>
}

pub view MakerButtons() {
  <button class="ghost" on.click={await making.leave()}>"Cancel"</button>
  <button class="primary" on.click={if not await making.save() { await focus_first_fault() }}>
    "Save"
  </button>
}

view Naming() {
  <section class="sheet form naming" aria-label="Name and story">
    <h2 tabindex="-1" autofocus>
      if making.changing is none { "Making a hill" } else { "Changing a hill" }
    </h2>
    <div>
      <TextField
        id="title"
        label="Name"
        is_bad={making.draft.checked_title() is none}
        why="A name has 1 to {longest_title} characters."
        value={making.draft.title}
        on.input={making.fill_in(it => it.title = copy value)}
      />
    </div>
    <div>
      <LongTextField
        id="story"
        label="Story"
        is_bad={making.draft.checked_story() is none}
        why="A story has up to {longest_story} characters."
        value={making.draft.story}
        on.input={making.fill_in(it => it.story = copy value)}
      />
    </div>
  </section>
}

view Count(number: Int, supply: Supply) {
  <div>
    <TextField
      id="count-{number}"
      label={title_of_supply(supply)}
      aria-label="{title_of_supply(supply)} in the shed"
      inputmode="numeric"
      is_bad={making.draft.checked_count(supply) is none}
      why="The shed holds 0 to {most_in_shed(supply)}."
      value={making.draft.shed[supply]}
      on.input={making.fill_in(it => it.shed[supply] = copy value)}
    />
  </div>
}

// Adding or removing an order moves the focus to one of these.
const add_order_id = "orders"

fn customer_id(number: Int) -> HtmlName { "customer-{number}" }

view Orders() {
  live unordered = Taste.all.first_where(taste => making.draft.orders.all(it => it.taste != taste))

  <section class="sheet form" aria-label="The orders">
    <h2>"The orders"</h2>
    for at, order in making.draft.orders key at { <OrderFields at={at} order={order}/> }
    if making.draft.orders.size < most_orders and @unordered is some(taste) {
      <button
        id={add_order_id}
        aria-describedby={fault_id(add_order_id)}
        on.click={
          making.fill_in(it => it.orders.push(DraftOrder.blank(taste)))
          Window.focus(customer_id(making.draft.orders.size))
        }
      >
        <Icon name={icons.plus}/>"Add an order"
      </button>
    }
    <Fault
      field={add_order_id}
      is_bad={making.draft.orders.is_empty()}
      why="A hill needs at least one order."
    />
  </section>
}

view OrderFields(at: Int, order: DraftOrder) {
  live number = at + 1

  fn fill_in(make_change: fn(edit DraftOrder)) {
    making.fill_in(it => make_change(edit it.orders[at]))
  }

  <div class="order-fields" role="group" aria-label="Order {@number}">
    <div class="whose">
      <TextField
        id={customer_id(@number)}
        label="Customer"
        aria-label="Customer of order {@number}"
        is_bad={order.checked_customer() is none}
        why="A customer has 1 to {longest_customer} characters."
        value={order.customer}
        on.input={fill_in(it => it.customer = copy value)}
      >
        <button
          class="ghost icon"
          aria-label="Remove order {@number}"
          on.click={
            making.fill_in(it => { _ = it.orders.remove(at) })
            Window.focus(add_order_id)
          }
        >
          <Icon name={icons.x}/>
        </button>
      </TextField>
    </div>
    <div>
      <ChoiceField
        id="taste-{@number}"
        label="Taste"
        aria-label="Taste of order {@number}"
        is_bad={making.draft.repeats_taste(at)}
        why="Another order has this taste."
        value={order.taste}
        on.change={fill_in(it => it.taste = value)}
      >
        for taste in Taste.all { <option value={taste.name}>{taste.title}</option> }
      </ChoiceField>
    </div>
    <div>
      <TextField
        id="apples-{@number}"
        label="Apples"
        aria-label="Apples of order {@number}"
        inputmode="numeric"
        is_bad={order.checked_apples() is none}
        why="Order 1 to {most_apples} apples."
        value={order.apples}
        on.input={fill_in(it => it.apples = copy value)}
      />
    </div>
    <label>
      "Wish"
      <select
        aria-label="Wish of order {@number}"
        value={all_wishes.find(order.wish) else panic("no such wish is offered")}
        on.change={fill_in(it => it.wish = all_wishes[value])}
      >
        for i, wish in all_wishes key i { <option value="{i}">{title_of_wish(wish)}</option> }
      </select>
    </label>
  </div>
}

// The fields that Save checks. Once it has been refused, each that's bad says why beside it.

// Any children come between the field and its fault.
view TextField(id: HtmlName, label: Str, is_bad: Bool, why: Str, children: view(), ...input) {
  <label>
    {label}
    <input
      ...
      id={id}
      autocomplete="off"
      aria-invalid={shows_fault(is_bad)}
      aria-describedby={fault_id(id)}
    />
  </label>
  children()
  <Fault field={id} is_bad={is_bad} why={why}/>
}

view LongTextField(id: HtmlName, label: Str, is_bad: Bool, why: Str, ...textarea) {
  <label>
    {label}
    <textarea
      ...
      id={id}
      aria-invalid={shows_fault(is_bad)}
      aria-describedby={fault_id(id)}
    ></textarea>
  </label>
  <Fault field={id} is_bad={is_bad} why={why}/>
}

view ChoiceField(id: HtmlName, label: Str, is_bad: Bool, why: Str, children: view(), ...select) {
  <label>
    {label}
    <select ... id={id} aria-invalid={shows_fault(is_bad)} aria-describedby={fault_id(id)}>
      children()
    </select>
  </label>
  <Fault field={id} is_bad={is_bad} why={why}/>
}

fn shows_fault(is_bad: Bool) -> Bool { making.shows_faults and is_bad }

fn fault_id(field: HtmlName) -> HtmlName { "{field}-fault" }

// It names its field's id, for `focus_first_fault` to find.
view Fault(field: HtmlName, is_bad: Bool, why: Str) {
  if shows_fault(is_bad) {
    <small id={fault_id(field)} class="fault danger" data-field={field}>{why}</small>
  }
}

fn focus_first_fault() {
  await next_draw()
  if Window.find(".fault", "data-field").first() is some((field, _)) { Window.focus(field) }
}
