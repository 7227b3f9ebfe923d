// Finds the cheapest run of passes, ride bundles and single fares for a part-time commuter.
import widgets/toasts
import widgets/tooltips
import ./answer { Answer }
import ./calendar { Calendar }
import ./comparison { Comparison }
import ./held_form { HeldForm }
import ./masthead { Masthead }
import ./price_form { PriceForm }
import ./shopping_list { ShoppingList }
import ./spells { Spells }
import ./state
import ./tipping { Tipping }
import ./tips
import ./week_form { WeekForm }

view Page() {
  <div class="page" on.keydown={if event.key == "Tab" { tips.restore() }}>
    <Masthead/>
    <main class="layout">
      <div class="summary"><Answer/></div>
      <div class="inputs"><WeekForm/><HeldForm/><PriceForm/><Spells/></div>
      <div class="details">
        <Comparison/>
        <Calendar/>
        <Tipping/>
        if not state.best.plan.tickets.is_empty() { <ShoppingList/> }
      </div>
    </main>
    <tooltips.Tooltips/>
    <toasts.ToastList/>
  </div>
}
