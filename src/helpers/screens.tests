// Steps that tests take on several screens.
import csv
import test_tabs { BrowserTab }

pub fn confirm_on(tab: BrowserTab, title: Str) {
  tab.click("Confirm: {title}")
  tab.click("Yes, confirm")
}

pub table Language | download_button: Str | separator: csv.Separator {
  english          | "Download a copy"    | ','
  portuguese       | "Baixar uma cópia"   | ';'
}

// From a tab that shows the logbook in that language. Row 0 has the headings, and row 1 entry 1.
pub fn downloaded_rows(tab: BrowserTab, language: Language) -> List<List<Text>> {
  tab.click(language.download_button)
  file = tab.downloads().last() else panic("the button downloads a file")
  sheet = file.body.utf8_lossy()
  csv.rows(sheet.strip_prefix("\u{feff}") else panic("Excel needs this mark"), language.separator)
}
