// Finds the cheapest run of passes, ride bundles and single fares for a part-time commuter.
import icons { Icon }
import widgets/toasts
import widgets/tooltips
import ./answer { Answer }
import ./calendar { Calendar }
import ./price_form { PriceForm }
import ./week_form { WeekForm }

view Page() {
  <div class="page">
    <header class="masthead">
      <span class="logo"><Icon name={icons.train_front}/></span>
      <hgroup>
        <h1>"Commuter Pass or Single Fares?"</h1>
        <p>"The cheapest tickets for the days that you really go in."</p>
      </hgroup>
    </header>
    <main class="layout">
      <div class="summary"><Answer/></div>
      <div class="inputs"><WeekForm/><PriceForm/></div>
      <div class="details"><Calendar/></div>
    </main>
    <tooltips.Tooltips/>
    <toasts.ToastList/>
  </div>
}
