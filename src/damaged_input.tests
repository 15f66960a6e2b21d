// Feeds damaged files to the code behind `check`. It's called directly, and not through main, so
// that its time and memory can be limited.
import tasks
import ./audit
import ./catalog
import ./floors { Limits }
import ./main { shop }
import ./rule_files
import ./source { Source }
import ./stacking { Stacking }
import ./text_report

// Changes one byte of each file, or cuts the file short there.
test "damaged input is refused or checked, with no panic or hang" (position: u16, new_byte: u8?) {
  sources = [shop.rule_file(), shop.catalog_file()].map(text => {
    var bytes = copy text.bytes
    index = Int(position) % bytes.size
    if new_byte is some(byte) { bytes[index] = byte } else { bytes.truncate(index) }
    Source { name: "damaged", text: bytes.utf8_lossy() }
  })

  _ = tasks.isolated(limits: tasks.Limits { cpu: :total(5s), memory: 1 << 28 }, () => {
    sale = rule_files.parse(sources[..1]) catch _ { return 0 }
    items = catalog.parse(sources[1]) catch _ { return 0 }
    text_report.of_audit(
      audit.run(Stacking(sale), items, Limits { steps: 1000, stacks: 5 }),
      true,
    ).size
  })
}
