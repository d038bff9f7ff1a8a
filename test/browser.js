// The page that browser.sh opens. It ends by showing only its verdict.

function check(holds, complaint) {
  if (!holds) throw new Error(complaint);
}

function parse(source) {
  return new DOMParser().parseFromString(source.textContent, "image/svg+xml").documentElement;
}

function seconds(time) {
  const [minutes, rest] = time.split(":").map(Number);
  return minutes * 60 + rest;
}

function stopAt(scroll, time) {
  scroll.pauseAnimations();
  scroll.setCurrentTime(time);
}

function shownTexts(scroll) {
  const texts = [...scroll.querySelectorAll("text")];
  return texts.filter((it) => getComputedStyle(it.parentNode).display !== "none");
}

// Anything that comes later in the document is painted in front.
function checkCue(scroll, time, name, words) {
  stopAt(scroll, seconds(time));
  const landmarks = [...scroll.querySelectorAll(".landmark")];
  const landmark = landmarks.find((it) => it.firstChild.textContent === name);
  const box = landmark.getBoundingClientRect();
  const middle = (box.left + box.right) / 2;
  check(Math.abs(middle - 480) < 0.01, `${name} is at ${middle} on its cue`);

  let seen = 0;
  for (let x = box.left + 1; x < box.right; x += 6) {
    for (let y = box.top + 1; y < box.bottom; y += 6) {
      const top = document.elementFromPoint(x, y);
      const isLater = landmark.compareDocumentPosition(top) & Node.DOCUMENT_POSITION_FOLLOWING;
      if (landmark.contains(top)) seen += 1;
      else check(!isLater, `${name} is covered on its cue`);
    }
  }

  check(seen > 10, `${name} can't be seen on its cue`);
  const shown = shownTexts(scroll);
  check(shown.map((it) => it.textContent).join() === words, `${name} has the wrong caption`);
}

function checkEnding(scroll, length) {
  const places = [0, length - 0.02, length + 60].map((time) => {
    stopAt(scroll, time);
    return scroll.querySelector(".landmark").getBoundingClientRect().left;
  });

  check(places[1] < places[0] && places[2] === places[1], "the scroll doesn't stay at its end");
}

// Where the strips and the walker's legs are.
function pose(scroll) {
  return [...scroll.querySelectorAll("animateTransform")].flatMap((it) => {
    const matrix = it.parentNode.getCTM();
    return [matrix.b, matrix.e];
  });
}

// The passage is frames 713 to 1025 of The Ferry, whose count-in lasts 75. Each frame is looked at
// just after it starts, since Chromium rounds the time that it's given.
function checkRehearsal(rehearsal, performance) {
  const due = [[750, "The sails went round"], [1000, "I saw the keep"]];
  let frames = 0;
  for (let frame = 713 - 75; frame < 1025; frame++, frames++) {
    stopAt(rehearsal, (frames + 0.1) / 25);
    stopAt(performance, (75 + frame + 0.1) / 25);
    const wanted = pose(performance);
    const isAlike = pose(rehearsal).every((it, i) => Math.abs(it - wanted[i]) < 0.01);
    check(wanted.length === 16 && isAlike, `the rehearsal's window is wrong on frame ${frame}`);

    const words = frame < 713
      ? ["The Ferry", Math.ceil((713 - frame) / 25)]
      : [shownTexts(performance)[0].textContent, `0:${Math.floor(frame / 25)}`];
    const next = due.find(([at]) => at > frame);
    if (next) words.push(next[1], `in ${Math.ceil((next[0] - frame) / 25)}`);
    const shown = shownTexts(rehearsal).map((it) => it.textContent).join();
    check(shown === words.join(), `the rehearsal says ${shown} on frame ${frame}`);
  }

  return frames;
}

// Naworth is at the distance of the cue at 0:40.
function checkSigns(scroll) {
  stopAt(scroll, 40);
  const signs = [...scroll.querySelectorAll(".sign")];
  for (const sign of signs) {
    const name = sign.querySelector("text").textContent;
    const box = sign.getBoundingClientRect();
    const ground = sign.querySelector("path:last-child").getBoundingClientRect();
    check(Math.round(box.width) === 180 && Math.round(box.height) === 150, `${name} is the wrong size`);
    for (const row of sign.querySelectorAll("text")) {
      const words = row.getBoundingClientRect();
      check(ground.left < words.left && words.right < ground.right, `${name} is too wide for its board`);
      check(ground.top < words.top && words.bottom < ground.bottom, `${name} is too tall for its board`);
    }

    const isCentered = Math.abs((box.left + box.right) / 2 - 480) < 0.01;
    check(isCentered === (name === "Naworth"), `${name} is in the wrong place`);
  }

  return signs.length;
}

function checkAll(scroll) {
  const pictures = [...document.querySelectorAll("script[id$='.svg']")];
  for (const it of pictures) {
    check(!parse(it).querySelector("parsererror"), `${it.id} isn't well-formed`);
  }

  const song = document.getElementById("lantern-road.txt").textContent;
  const cues = [...song.matchAll(/^cue (\S+) +\S+ +\S+ +\S+ +(.*?) *\| (.*)$/gm)];
  for (const [, time, name, words] of cues) checkCue(scroll, time, name, words);
  checkEnding(scroll, seconds(song.match(/^length (\S+)/m)[1]));
  const frames = checkRehearsal(ferryRehearsal, ferryPerformance);
  const signs = checkSigns(carlisle);
  return `${pictures.length} pictures, ${cues.length} cues, ${signs} signs and ${frames} frames of a rehearsal are right`;
}

function report(scroll) {
  const verdict = document.createElement("output");
  try {
    verdict.textContent = checkAll(scroll);
  } catch (error) {
    verdict.textContent = error.message;
  }

  document.documentElement.replaceChildren(verdict);
}

// An animation's clock only starts after the page's load event.
const names = ["scroll", "rehearsal", "performance", "signs"];
const [animation, ferryRehearsal, ferryPerformance, carlisle] = names.map(
  (name) => document.body.appendChild(parse(document.getElementById(`${name}.svg`))),
);
addEventListener("load", () => setTimeout(report, 0, animation));
