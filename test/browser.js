// The page that browser.sh opens. It ends by showing only its verdict.

function check(holds, complaint) {
  if (!holds) throw new Error(complaint);
}

function parse(source) {
  return new DOMParser().parseFromString(source.textContent, "image/svg+xml").documentElement;
}

function seconds(time) {
  const [minutes, rest] = time.split(":").map(Number);
  return minutes * 60 + rest;
}

function stopAt(scroll, time) {
  scroll.pauseAnimations();
  scroll.setCurrentTime(time);
}

// Anything that comes later in the document is painted in front.
function checkCue(scroll, time, name, words) {
  stopAt(scroll, seconds(time));
  const landmarks = [...scroll.querySelectorAll(".landmark")];
  const landmark = landmarks.find((it) => it.firstChild.textContent === name);
  const box = landmark.getBoundingClientRect();
  const middle = (box.left + box.right) / 2;
  check(Math.abs(middle - 480) < 0.01, `${name} is at ${middle} on its cue`);

  let seen = 0;
  for (let x = box.left + 1; x < box.right; x += 6) {
    for (let y = box.top + 1; y < box.bottom; y += 6) {
      const top = document.elementFromPoint(x, y);
      const isLater = landmark.compareDocumentPosition(top) & Node.DOCUMENT_POSITION_FOLLOWING;
      if (landmark.contains(top)) seen += 1;
      else check(!isLater, `${name} is covered on its cue`);
    }
  }

  check(seen > 10, `${name} can't be seen on its cue`);
  const captions = [...scroll.querySelectorAll("text")];
  const shown = captions.filter((it) => getComputedStyle(it.parentNode).display !== "none");
  check(shown.map((it) => it.textContent).join() === words, `${name} has the wrong caption`);
}

function checkEnding(scroll, length) {
  const places = [0, length - 0.02, length + 60].map((time) => {
    stopAt(scroll, time);
    return scroll.querySelector(".landmark").getBoundingClientRect().left;
  });

  check(places[1] < places[0] && places[2] === places[1], "the scroll doesn't stay at its end");
}

function checkAll(scroll) {
  const pictures = [...document.querySelectorAll("script[id$='.svg']")];
  for (const it of pictures) {
    check(!parse(it).querySelector("parsererror"), `${it.id} isn't well-formed`);
  }

  const song = document.getElementById("lantern-road.txt").textContent;
  const cues = [...song.matchAll(/^cue (\S+) +\S+ +\S+ +\S+ +(.*?) *\| (.*)$/gm)];
  for (const [, time, name, words] of cues) checkCue(scroll, time, name, words);
  checkEnding(scroll, seconds(song.match(/^length (\S+)/m)[1]));
  return `${pictures.length} pictures and ${cues.length} cues are right`;
}

function report(scroll) {
  const verdict = document.createElement("output");
  try {
    verdict.textContent = checkAll(scroll);
  } catch (error) {
    verdict.textContent = error.message;
  }

  document.documentElement.replaceChildren(verdict);
}

// An animation's clock only starts after the page's load event.
const animation = document.body.appendChild(parse(document.getElementById("scroll.svg")));
addEventListener("load", () => setTimeout(report, 0, animation));
