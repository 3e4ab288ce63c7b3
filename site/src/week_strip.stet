// The days of one week, each with how many groups are booked.
import icons { Icon }
import time { Date }
import ../../share/plans { Day }
import ../../share/slots { weekday_label }

pub view WeekStrip(day: Day, on.pick: Date) {
  <div class="week" role="group" aria-label="Days of the week">
    <button
      class="ghost icon"
      aria-label="Previous week"
      on.click={on.pick(day.date.plus_days(-7) else day.date)}
    >
      <Icon name={icons.chevron_left}/>
    </button>
    for weekday in day.week {
      <button
        class="plain weekday"
        class.past={weekday.date < day.today}
        aria-pressed={weekday.date == day.date}
        on.click={on.pick(weekday.date)}
      >
        <span>
          if weekday.date == day.today { "Today" } else { {weekday_label(weekday.date)} }
        </span>
        <strong>"{weekday.date.day}"</strong>
        <small>
          if weekday.group_count > 0 { "{weekday.group_count} out" }
        </small>
      </button>
    }
    <button
      class="ghost icon"
      aria-label="Next week"
      on.click={on.pick(day.date.plus_days(7) else day.date)}
    >
      <Icon name={icons.chevron_right}/>
    </button>
  </div>
}
