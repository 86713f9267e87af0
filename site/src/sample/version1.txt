menu.start [16] = Set sail
menu.options [16] = Options
menu.quit [16] = Quit
hud.fare [24] = Fare: %d coins
hud.night [24] = Night {n} of {total}
heron.hello = Good evening, {player}. Room for one more?
heron.thanks = Keep the change.
otter.lost = I lost my {item} near the old mill.
tip.lantern = Hold {button} to light the lantern.
shop.sold [12] = Sold out
shop.bait = Fresh bait
end.summary = You carried <b>{count}</b> passengers home.
