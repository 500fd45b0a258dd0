// Gives a function that sends a command of Chromium's DevTools protocol to the browser's one page.
// The browser has to have been started with --remote-debugging-pipe.
export function devtoolsOf(browser) {
  const [commands, replies] = browser.stdio.slice(3);
  const waiting = new Map();
  let sent = 0;
  let unread = "";
  replies.setEncoding("utf8").on("data", chunk => {
    const messages = (unread + chunk).split("\0");
    unread = messages.pop();
    for (const reply of messages.map(it => JSON.parse(it))) waiting.get(reply.id)?.(reply);
  });

  const send = async (method, params, sessionId) => {
    const id = ++sent;
    commands.write(`${JSON.stringify({ id, method, params, sessionId })}\0`);
    const { result, error } = await new Promise(resolve => waiting.set(id, resolve));
    if (error) throw new Error(`${method}: ${error.message}`);
    return result;
  };

  let session;
  return async (method, params) => {
    if (!session) {
      const { targetInfos } = await send("Target.getTargets");
      const { targetId } = targetInfos.find(target => target.type === "page");
      session = await send("Target.attachToTarget", { targetId, flatten: true });
    }

    return send(method, params, session.sessionId);
  };
}
