// Where a reader stands: the date of their next chapter, and how far each tier has got.
import icons { Icon }
import locale
import ../../share/paying
import ../../src/reading { Standing, Wait }
import ../../src/support { Support }
import ../../src/tiers { Rung }
import ./break_dates { BreakDates }
import ./words

pub view NextChapter(standing: Standing, pay_link: Text?, ...aside) {
  live support = standing.support

  <aside class="card stack" aria-label="Your next chapter" ...>
    <Waiting
      number={@support.reach + 1}
      wait={standing.next}
      on_renewal={standing.on_renewal}
      pay_link={pay_link}
    />
    if @support.has_kept and standing.next is not :book_ended {
      <p class="muted">
        "You keep {words.chapter_range(1, @support.reach)} from before. "
        if @support.tier_id is not none and @support.last_day is not none {
          "New ones follow when {@support.tier_name} readers catch up, or Free readers once your support has ended."
        } else {
          "New ones follow when {@support.tier_name} readers catch up."
        }
      </p>
    }
    <SupportLine support={@support} pay_link={pay_link}/>
    for pause in standing.breaks {
      <p class="break">
        <Icon name={icons.coffee}/>
        <span>
          <span>"Planned break: " <BreakDates pause={pause}/></span>
          <small class="muted">{pause.note}</small>
        </span>
      </p>
    }
  </aside>
}

view SupportLine(support: Support, pay_link: Text?) {
  live last_day = support.last_day.map(day => locale.date(day, :full))

  if support.tier_id is not none {
    <p class="support">
      "Your tier is " <strong>{support.tier_name}</strong> "."
      if @last_day is some(day) { " Your last day is {day}." }
    </p>
  } else if @last_day is some(day) {
    <p class="support">
      "Your support ended on {day}." <PayLink link={pay_link} label="Renew your support"/>
    </p>
  }
}

view PayLink(link: Text?, label: Str) {
  if link is some(text) and paying.href(text) is some(href) {
    " " <a class="pay" href={href}>{label}</a>
  }
}

// The times are shown in the reader's own zone.
pub view Waiting(number: Int, wait: Wait, on_renewal: Moment?, pay_link: Text?) {
  <div class="waiting">
    match wait {
      :until(at) => {
        <p class="eyebrow">"Chapter {number} opens for you"</p>
        <p class="when">{locale.moment_date(at, :full)}</p>
        <p class="muted">"at {locale.moment_time(at)}, your time"</p>
      }
      :no_start => <Undated number={number} reason="The author hasn't chosen a start date yet."/>
      :no_date => <Undated
        number={number}
        reason="It'll have one as soon as the author has written far enough ahead."
      />
      :book_ended => {
        <p class="when">"The end"</p>
        <p class="muted">"This book is complete."</p>
      }
    }
    if on_renewal is some(at) {
      <p class="renewal">
        <strong>"If you renew your support,"</strong>
        " it opens on {locale.moment_date(at, :full)} at {locale.moment_time(at)}, your time."
        <PayLink link={pay_link} label="Renew your support"/>
      </p>
    }
  </div>
}

view Undated(number: Int, reason: Str) {
  <p class="eyebrow">"Chapter {number}"</p>
  <p class="when">"No date yet"</p>
  <p class="muted">{reason}</p>
}

pub view Ladder(
  rungs: List<Rung>,
  own_tier_id: Text?,
  is_visitor: Bool,
  pay_link: Text?,
  ...aside,
) {
  <aside class="stack" ...>
    <h2>"Reading ahead"</h2>
    <ul class="list ladder">
      for rung in rungs key rung.name {
        <li>
          <div>
            <span>
              {rung.name}
              if rung.tier_id == own_tier_id { " " <span class="badge primary">"You"</span> }
            </span>
            if rung.lead > 0 { <small>"{words.chapters(rung.lead)} ahead"</small> }
          </div>
          if rung.reach > 0 { <span class="muted">"Up to chapter {rung.reach}"</span> }
        </li>
      }
    </ul>
    <PayLink link={pay_link} label="Support this book"/>
    if own_tier_id is none {
      <p class="muted">
        "The author adds supporters to their tiers by hand. "
        if is_visitor {
          "Sign in if you're one."
        } else {
          "If you're one, tell them the email address that you use here."
        }
      </p>
    }
  </aside>
}
