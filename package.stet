stet 55 sha384:26ddffcae810c9e652173bd82c143449b901fbec22662ef3d37be99e9c436ea6b13803723d2f2c6d0cbd96cded67af8a

// All that this program may access. If its code needs more, stet check says what to add.
limits src/main.stet
  may run nothing

  // Staking a copy of the survey, boiling on one or making its range again would show the truth.
  only src/app may use src/expedition.Expedition.stake, src/expedition.Expedition.boil
  only src/app may use src/expedition.Expedition.new
  only src/main may use src/app.App.new
  only src/view may use src/app.App.press, src/expedition.Expedition.verdict
  only src/expedition may use src/relief.Relief.new, src/weather.Weather.new
