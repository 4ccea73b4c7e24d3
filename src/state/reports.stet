// Works out how an announcement stands for each of its recipients.
part of state

// All that someone's report goes by, apart from their warning and the time.
data Facts { announcement: read Announcement, span: Span?, receipt: Receipt? }

fn State.facts(self, id: Id, announcement: Announcement, name: Str, receipt: Receipt?) -> Facts {
  Facts { announcement, span: @span(id, announcement, name), receipt }
}

// Every report is worked out here, whether it's to be sent or to be compared with another.
fn Facts.standing(self, warning: Duration, now: Moment) -> Standing {
  standing.assess(@announcement, @span, @receipt, warning, now)
}

// A supervisor's connection asks this of every delivery each second. So unlike `plan_of`, it copies
// none of the plan, and gives them nothing else of it.
fn State.warning_of(self, name: Str) -> Duration {
  claim result == @plan_of(name).warning

  @plans.read(name, plan => plan.warning) else 0s
}

pub spec fn is_in_name_order(reports: [Report]) -> Bool {
  every j in 0..reports.size {
    every i in 0..j { reports[i].name < reports[j].name }
  }
}

pub fn State.reports(self, id: Id, now: Moment) -> List<Report> {
  claim is_in_name_order(result)
  claim every name: Text {
    if @delivery(id, name) is not none {
      any report in result { report.name == name }
    }
  }

  claim every report in result {
    @delivery(id, report.name) == report.delivery
      and report.span == @span(id, @announcement(id), report.name)
      and @is_span_for(report.name, id, @announcement(id), report.span)
      and report.standing == standing.assess(
        @announcement(id),
        report.span,
        report.delivery.receipt,
        @plan_of(report.name).warning,
        now,
      )
  }

  announcement = @announcement(id)
  @deliveries.all().under(id).to_list().map((((_, name), delivery)) => {
    facts = @facts(id, announcement, name, delivery.receipt)
    Report { name, delivery, span: facts.span, standing: facts.standing(@warning_of(name), now) }
  })
}

fn State.standing_of(self, id: Id, name: Str, now: Moment) -> Standing {
  announcement = @announcement(id)
  @facts(id, announcement, name, @receipt(id, name)).standing(@plan_of(name).warning, now)
}

spec fn State.reports_alike(self, other: State, id: Id, name: Text, now: Moment) -> Bool {
  if @standing_of(id, name, now) returns here {
    if other.standing_of(id, name, now) returns there { here == there }
  }
}

// A report goes by no delivery but the person's own of that change's versions, and not by flags.
proof fn report_is_kept(a: State, b: State, id: Id, name: Text, now: Moment) {
  require identical(a.plans, b.plans) and identical(a.announcements, b.announcements)
  require identical(a.cancellations, b.cancellations) and a.has_announcement(id)
  require every version: Id {
    if a.is_version_of(version, id) {
      a.delivery(version, name)?.receipt == b.delivery(version, name)?.receipt
    }
  }

  claim a.reports_alike(b, id, name, now)

  prove every version: Id { a.expects(name, version, id) == b.expects(name, version, id) }
}
