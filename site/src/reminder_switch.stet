import ../../src/reminders

pub view ReminderSwitch() {
  live saved = Server.reminders.is_on()
  live is_on = Server.reminders.set_on.pending.last()?.args.is_wanted else (@saved else false)

  <div class="card stack">
    <h2>"Reminders"</h2>
    <label>
      <input
        type="checkbox"
        role="switch"
        checked={@is_on}
        disabled={@saved is none}
        on.change={Server.reminders.set_on(checked)}
      />
      "Remind us each morning"
    </label>
    <p class="muted">
      "Good nights are the easiest to forget. You'll get an email around mid-morning, and only if you haven't rated last night."
    </p>
  </div>
}
