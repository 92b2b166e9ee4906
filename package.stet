stet 56 sha384:658c0ceddce032c2ec93ad0d6c2df790ca35b82e3f3ce2910de0543e517042ed50e513aa28f6096ac7d51be6bb79e9c1

// The sites that the page may load from or send to. It checks each address against this as it runs (stet doc NEEDS, Pages).
limits site
  // A picture can be on any https site. Only the preview's pictures may be loaded from one.
  may connect to anything
  only site/src/views/sheet_picture may use Dom.load, any_url
  nobody may use Http, browser.Network

ui site/
