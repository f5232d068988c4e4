// What `exceptions` prints.
import unicode
import ../exceptions { Exception }

pub fn render() -> Text {
  unicode.format_table(Exception.all.map(each_one => [each_one.label(), each_one.summary]), [])
}
