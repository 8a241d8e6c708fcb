// Lines from the desk's log, beside a tray, a test or a fragment.
import icons { Icon }
import locale
import /share/pairs { NamedPair }
import /share/results { LogKind }
import /src/history { LogLine }
import ../parts { PersonName, VerdictBadge }
import ./addresses

pub view LogList(title: Str, lines: [LogLine]) {
  if not lines.is_empty() {
    <section>
      <h2>{title}</h2>
      <ul class="list log">
        for line in lines {
          <li>
            <div>
              <TestLink test={line.test} code={line.test_code}/>
              <p class="prose" dir="auto">{line.note}</p>
              <small>
                <KindBadge kind={line.kind}/>
                " " <PersonName name={line.cataloger}/>", {locale.moment_date(line.at)}"
              </small>
            </div>
          </li>
        }
      </ul>
    </section>
  }
}

pub view KindBadge(kind: LogKind) {
  match kind {
    :recorded(verdict) => <VerdictBadge verdict={verdict}/>
    :undone => <span class="badge danger">"Undone"</span>
    :noted => <span class="badge primary"><Icon name={icons.sticky_note}/>"Note"</span>
  }
}

pub view TestLink(test: NamedPair, code: Str, ...a) {
  <a href={addresses.of_test(code)} ...>{test.title()}</a>
}
