import ./samples { range, scan, shot }

expect dates(range("2018-02-03", "2018-02-03")) == "3 Feb 2018"
expect dates(range("2020-02-01", "2020-02-28")) == "1–28 Feb 2020"
expect dates(range("2020-02-01", "2020-02-29")) == "Feb 2020"
expect dates(range("2018-12-31", "2019-01-01")) == "31 Dec 2018 – 1 Jan 2019"
expect dates(range("2006-06-01", "2006-08-31")) == "Jun–Aug 2006"
expect dates(range("2016-12-01", "2017-02-28")) == "Dec 2016 – Feb 2017"
expect dates(range("2014-01-01", "2014-12-31")) == "2014"

expect photo_label(shot(1, "2018-02-03 09:05:07", :woods, [:ana, :maya, :theo]))
  == "Ana, Maya and Theo in Fox Wood, 3 Feb 2018, 09:05:07"

expect photo_label(scan(1, "2015-01-01", "2017-12-31", :town, [:joe]))
  == "Joe in Old Town, About 2015–2017"

test "an occasion is titled by its most telling thing, or else by its day" {
  plain = shot(1, "2018-02-03 09:00:00", :woods)
  snowy = Photo { ..shot(2, "2018-02-03 10:00:00", :woods), thing: :snowman }
  expect occasion_title(library.Library([plain]).occasions[0]) == "Saturday in Fox Wood"
  expect occasion_title(library.Library([plain, snowy]).occasions[0]) == "Snowman in Fox Wood"
}
