// Lines from the desk's log, beside a tray, a test or a fragment.
import locale
import /share/pairs { NamedPair, Pair }
import /share/results { Verdict }
import /src/history { LogLine }
import ../parts { VerdictBadge }

pub view LogList(title: Str, lines: [LogLine]) {
  if not lines.is_empty() {
    <section>
      <h2>{title}</h2>
      <ul class="list log">
        for line in lines {
          <li>
            <div>
              <TestLink test={line.test}/>
              <p class="prose" dir="auto">{line.note}</p>
              <small>
                <OutcomeBadge verdict={line.verdict}/>
                " {line.cataloger}, {locale.moment_date(line.at)}"
              </small>
            </div>
          </li>
        }
      </ul>
    </section>
  }
}

pub view OutcomeBadge(verdict: Verdict?) {
  if verdict is some(found) {
    <VerdictBadge verdict={found}/>
  } else {
    <span class="badge danger">"Undone"</span>
  }
}

pub view TestLink(test: NamedPair, ...a) {<a href={address_of(test.pair)} ...>{test.title()}</a>}

// The test's own screen, where its result can be undone.
pub fn address_of(pair: Pair) -> Href {
  (one, other) = (pair.first, pair.second)
  "/desk/test?one={one.fragment}&one_edge={one.label}&other={other.fragment}&other_edge={other.label}"
}
