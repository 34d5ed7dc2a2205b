// The form for a hill that's being made. Its ground is planted in the picture.
import icons { Icon }
import ../making
import ../rules/drafts {
  DraftOrder, all_wishes, longest_customer, longest_story, longest_title, most_apples, most_in_shed,
  most_orders,
}
import ../rules/plans { Supply, shed_supplies }
import ../rules/varieties { Taste }
import ../wording { title_of_supply, title_of_wish }
import ./shed { Shed }

pub view Maker() {
  <Naming/>
  <Shed/>
  <section class="sheet form" aria-label="The shed">
    <h2>"The shed"</h2>
    <p class="muted">"What a player will have to plant."</p>
    <div class="counts">
      for i, supply in shed_supplies key i { <Count number={i} supply={supply}/> }
    </div>
  </section>
  <Orders/>
}

pub view MakerButtons() {
  <button class="ghost" on.click={await making.leave()}>"Cancel"</button>
  <button class="primary" on.click={if not await making.save() { await focus_first_fault() }}>
    "Save"
  </button>
}

fn focus_first_fault() {
  await next_draw()
  (id, _) = Window.find(".fault", "id").first() else return
  if id.strip_suffix("-fault") is some(field) { Window.focus(field) }
}

view Naming() {
  live is_bad_title = making.shows_faults and making.draft.checked_title() is none
  live is_bad_story = making.shows_faults and making.draft.checked_story() is none

  <section class="sheet form naming" aria-label="Name and story">
    <h2 tabindex="-1" autofocus>
      if making.changing is none { "Making a hill" } else { "Changing a hill" }
    </h2>
    <div>
      <label>
        "Name"
        <input
          id="title"
          autocomplete="off"
          aria-invalid={@is_bad_title}
          aria-describedby="title-fault"
          value={making.draft.title}
          on.input={making.fill_in(it => it.title = copy value)}
        />
      </label>
      if @is_bad_title {
        <Fault id="title-fault">"A name has 1 to {longest_title} characters."</Fault>
      }
    </div>
    <div>
      <label>
        "Story"
        <textarea
          id="story"
          aria-invalid={@is_bad_story}
          aria-describedby="story-fault"
          value={making.draft.story}
          on.input={making.fill_in(it => it.story = copy value)}
        ></textarea>
      </label>
      if @is_bad_story {
        <Fault id="story-fault">"A story has up to {longest_story} characters."</Fault>
      }
    </div>
  </section>
}

view Count(number: Int, supply: Supply) {
  live is_bad = making.shows_faults and making.draft.checked_count(supply) is none

  <div>
    <label>
      {title_of_supply(supply)}
      <input
        id="count-{number}"
        inputmode="numeric"
        autocomplete="off"
        aria-label="{title_of_supply(supply)} in the shed"
        aria-invalid={@is_bad}
        aria-describedby="count-{number}-fault"
        value={making.draft.shed[supply]}
        on.input={making.fill_in(it => it.shed[supply] = copy value)}
      />
    </label>
    if @is_bad {
      <Fault id="count-{number}-fault">"The shed holds 0 to {most_in_shed(supply)}."</Fault>
    }
  </div>
}

view Orders() {
  live unordered = Taste.all.first_where(taste => making.draft.orders.all(it => it.taste != taste))

  <section class="sheet form" aria-label="The orders">
    <h2>"The orders"</h2>
    for at, order in making.draft.orders key at { <OrderFields at={at} order={order}/> }
    if making.draft.orders.size < most_orders and @unordered is some(taste) {
      <button
        id="orders"
        aria-describedby="orders-fault"
        on.click={
          making.fill_in(it => it.orders.push(DraftOrder.blank(taste)))
          Window.focus("customer-{making.draft.orders.size}")
        }
      >
        <Icon name={icons.plus}/>"Add an order"
      </button>
    }
    if making.shows_faults and not making.draft.has_enough_orders() {
      <Fault id="orders-fault">"A hill needs at least one order."</Fault>
    }
  </section>
}

view OrderFields(at: Int, order: DraftOrder) {
  live number = at + 1
  live is_bad_customer = making.shows_faults and order.checked_customer() is none
  live is_bad_apples = making.shows_faults and order.checked_apples() is none
  live is_bad_taste = making.shows_faults and making.draft.repeats_taste(at)

  fn fill_in(make_change: fn(edit DraftOrder)) {
    making.fill_in(it => make_change(edit it.orders[at]))
  }

  <div class="order-fields" role="group" aria-label="Order {@number}">
    <div class="whose">
      <label>
        "Customer"
        <input
          id="customer-{@number}"
          autocomplete="off"
          aria-label="Customer of order {@number}"
          aria-invalid={@is_bad_customer}
          aria-describedby="customer-{@number}-fault"
          value={order.customer}
          on.input={fill_in(it => it.customer = copy value)}
        />
      </label>
      <button
        class="ghost icon"
        aria-label="Remove order {@number}"
        on.click={
          making.fill_in(it => { _ = it.orders.remove(at) })
          Window.focus("orders")
        }
      >
        <Icon name={icons.x}/>
      </button>
      if @is_bad_customer {
        <Fault id="customer-{@number}-fault">
          "A customer has 1 to {longest_customer} characters."
        </Fault>
      }
    </div>
    <div>
      <label>
        "Taste"
        <select
          id="taste-{@number}"
          aria-label="Taste of order {@number}"
          aria-invalid={@is_bad_taste}
          aria-describedby="taste-{@number}-fault"
          value={order.taste}
          on.change={fill_in(it => it.taste = value)}
        >
          for taste in Taste.all { <option value={taste.name}>{taste.title}</option> }
        </select>
      </label>
      if @is_bad_taste {
        <Fault id="taste-{@number}-fault">"Another order has this taste."</Fault>
      }
    </div>
    <div>
      <label>
        "Apples"
        <input
          id="apples-{@number}"
          inputmode="numeric"
          autocomplete="off"
          aria-label="Apples of order {@number}"
          aria-invalid={@is_bad_apples}
          aria-describedby="apples-{@number}-fault"
          value={order.apples}
          on.input={fill_in(it => it.apples = copy value)}
        />
      </label>
      if @is_bad_apples {
        <Fault id="apples-{@number}-fault">"Order 1 to {most_apples} apples."</Fault>
      }
    </div>
    <label>
      "Wish"
      <select
        aria-label="Wish of order {@number}"
        value={all_wishes.find(order.wish) else panic("no such wish is offered")}
        on.change={fill_in(it => it.wish = all_wishes[value])}
      >
        for i, wish in all_wishes key i { <option value="{i}">{title_of_wish(wish)}</option> }
      </select>
    </label>
  </div>
}

view Fault(children: view(), ...small) {<small ... class="fault danger">children()</small>}
