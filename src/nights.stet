// What someone may know about a night: their own entry, the neighbourhood's average and the log.
import time { Date }
import server/backend { Now, User }
import ../share/calendar { Stage }
import ../share/conditions { Conditions }
import ../share/scale { Score }
import ./access
import ./account
import ./ratings { OwnNight }
import ./state { LogVersion, State }

pub data ShownVersion {
  conditions: Conditions,
  remark: Text,
  reason: Text,
  author: Text,
  written_at: Moment,
}

// `log` has the newest version first, and is none while it's hidden from this user.
pub data NightDetail { stage: Stage, own: OwnNight, average: Score?, log: List<ShownVersion>? }

export query detail(user: User, db: State, now: Now, night: Date) -> NightDetail {
  NightDetail {
    stage: calendar.stage(night, now),
    own: ratings.own_night(db, user, night),
    average: access.night_average(db, night, now),
    log: access.log_versions(db, user, night, now)
      .map(versions => versions.reversed().map(it => shown(db, it))),
  }
}

fn shown(db: State, version: LogVersion) -> ShownVersion {
  LogVersion { conditions, remark, reason, author_id, written_at } = version
  ShownVersion { conditions, remark, reason, author: account.name_of(db, author_id), written_at }
}
