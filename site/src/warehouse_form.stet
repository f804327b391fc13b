// How many containers the warehouse can empty on each day of the week.
import editing { Draft }
import locale
import widgets/toasts
import ../../src/unloading
import ../../src/warehouse { Warehouse }

pub view WarehouseForm(importer_id: Str, saved: Warehouse?, is_own: Bool) {
  var draft = Draft.of(saved).preset((edit new) => if saved is none { new.set(Warehouse {}) })

  <form
    edits={edit @draft}
    key={importer_id}
    on.submit={
      await Server.unloading.set_warehouse(importer_id, form)
      toasts.show("The plan is up to date.", kind: :success)
    }
  >
    if saved is none {
      <p class="alert warning">"This hasn't been set yet, so the plan assumes one each weekday."</p>
    }
    <div class="week">
      for weekday in 1..=7 {
        <label>
          {locale.weekday_name(weekday, short: true)}
          <input
            inputmode="numeric"
            readonly={not is_own}
            value={edit @draft.by_weekday[weekday - 1]}
            required
          />
        </label>
      }
    </div>
    if is_own {
      <div><button class="primary">"Update the plan"</button></div>
    }
  </form>
}
