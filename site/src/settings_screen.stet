// The groomer's settings.
import editing { Draft }
import locale
import text_search
import widgets/combobox { Option, SelectField }
import widgets/toasts
import ../../share/grooming { Length }
import ../../share/money { Currency }
import ../../src/business { Business }
import ./layout { Field, Shell }

view SettingsScreen() at "/settings" in Shell {
  live saved = await Server.business.settings()
  live zones = await Server.business.time_zones()
  var draft = Draft.of(@saved)
    .preset((edit new) => if @saved.time_zone is none { new.time_zone.set(locale.zone_name()) })

  <title>"Settings"</title>
  <h1>"Settings"</h1>
  <form
    class="wide-form"
    edits={edit @draft}
    key={1}
    on.submit={
      await Server.business.update(form)
      toasts.show("Settings saved", kind: :success)
    }
  >
    <div class="card-grid">
      <BusinessFields business={edit @draft} zones={@zones}/>
      <PriceFields business={edit @draft}/>
    </div>
    <footer><button class="primary">"Save settings"</button></footer>
  </form>
}

view BusinessFields(edit business: Draft<Business>, zones: List<Text>) {
  var search = ""
  live matches = zones.map(zone_option).filter(zone => text_search.contains(zone.label, @search))

  <div class="card stack">
    <h2>"Your business"</h2>
    <Field label="Business name" value={edit @business.name} required/>
    <Field label="Phone for bookings" type="tel" value={edit @business.phone}/>
    <label>
      "Time zone"
      <SelectField
        value={edit @business.time_zone}
        options={@matches}
        saved={@business.time_zone.value().map(zone => zone_option(zone))}
        placeholder="Search for a city"
        on.search={@search = value}
      />
    </label>
    <Field
      label="Days of warning before a dog's limit"
      inputmode="numeric"
      value={edit @business.warning_days}
      required
    />
    <Field
      label="Minutes of travel between stops"
      inputmode="numeric"
      value={edit @business.travel_minutes}
      required
    />
  </div>
}

fn zone_option(name: Text) -> Option { Option { value: name, label: name.replace("_", " ") } }

view PriceFields(edit business: Draft<Business>) {
  <div class="card stack">
    <hgroup>
      <h2>"Extra for each length"</h2>
      <p>"Each dog has its own price. A visit costs that, plus the extra for the length."</p>
    </hgroup>
    <div class="field-grid">
      <Field
        label={Length.shaved.title()}
        inputmode="decimal"
        value={edit @business.extras.shaved}
      />
      <Field label={Length.short.title()} inputmode="decimal" value={edit @business.extras.short}/>
      <Field label={Length.puppy.title()} inputmode="decimal" value={edit @business.extras.puppy}/>
      <Field label={Length.teddy.title()} inputmode="decimal" value={edit @business.extras.teddy}/>
      <Field
        label={Length.fluffy.title()}
        inputmode="decimal"
        value={edit @business.extras.fluffy}
      />
      <label>
        "Currency"
        <select value={edit @business.currency}>
          for currency in Currency.all { <option value={currency.name}>{currency.label}</option> }
        </select>
      </label>
    </div>
  </div>
}
