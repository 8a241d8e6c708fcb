// Lines from the desk's log, beside a tray, a test or a fragment.
import icons { Icon }
import locale
import /share/pairs { NamedPair, Pair }
import /share/results { LogKind }
import /src/history { LogLine }
import ../parts { VerdictBadge }

pub view LogList(title: Str, lines: [LogLine]) {
  if not lines.is_empty() {
    <section>
      <h2>{title}</h2>
      <ul class="list log">
        for line in lines {
          <li>
            <div>
              <TestLink test={line.test}/>
              <p class="prose" dir="auto">{line.note}</p>
              <small>
                <KindBadge kind={line.kind}/>
                " {line.cataloger}, {locale.moment_date(line.at)}"
              </small>
            </div>
          </li>
        }
      </ul>
    </section>
  }
}

pub view KindBadge(kind: LogKind) {
  match kind {
    :recorded(verdict) => <VerdictBadge verdict={verdict}/>
    :undone => <span class="badge danger">"Undone"</span>
    :noted => <span class="badge primary"><Icon name={icons.sticky_note}/>"Note"</span>
  }
}

pub view TestLink(test: NamedPair, ...a) {<a href={address_of(test.pair)} ...>{test.title()}</a>}

// The test's own screen, where its result can be undone.
pub fn address_of(pair: Pair) -> Href {
  (one, other) = (pair.first, pair.second)
  "/desk/test?one={one.fragment}&one_edge={one.label}&other={other.fragment}&other_edge={other.label}"
}
