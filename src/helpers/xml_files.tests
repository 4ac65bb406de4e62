// Writes forms and submissions to the simulated machine, as XLSForm and a phone would.
import server/scenarios { write_file }

pub fn write_form(version: Int, nodes: Str, body: Str, model: Str = "") {
  write_file(
    "forms/{version}.xml",
    """
      <?xml version="1.0"?>
      <h:html xmlns="http://www.w3.org/2002/xforms" xmlns:h="http://www.w3.org/1999/xhtml">
        <h:head><model>
          <instance>
            <data id="house" version="{version}">{nodes}<meta><instanceID/></meta></data>
          </instance>
          {model}
        </model></h:head>
        <h:body>{body}</h:body>
      </h:html>
      """,
  )
}

// `choices` is as in "stone brick" or "1=Stone 2=Brick".
pub fn items(choices: Str) -> Text {
  choices.words()
    .map(word => {
      (code, label) = word.cut('=')
      "<item><label>{label else code}</label><value>{code}</value></item>"
    })
    .join("")
}

// The houses are in the order of their names.
pub fn write_house(name: Str, version: Int, answers: Str) {
  meta = "<meta><instanceID>uuid:{name}</instanceID></meta>"
  write_file("sent/{name}.xml", "<data id='house' version='{version}'>{answers}{meta}</data>")
}
