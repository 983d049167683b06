{"seed":1,"turns":[{"send":{"answer":[1,1]}},{"send":{"answer":[5,1]}},{"send":{"say":[{"direct":"mei"},{"apology":{"overruled":1}}]}},{"send":{"say":[{"direct":"pearl"},{"apology":{"overruled":1}}]}},{"send":{"say":[{"direct":"dot"},{"apology":{"overruled":1}}]}},"go_dancing","sleep",{"send":{"answer":[25,0]}},{"send":{"answer":[28,2]}},{"send":{"say":[{"direct":"rico"},{"apology":{"overruled":2}}]}},{"send":{"say":[{"direct":"carmen"},{"apology":{"overruled":2}}]}},{"send":{"say":[{"direct":"pearl"},{"praise":"pearl"}]}},"go_dancing","sleep",{"send":{"answer":[47,1]}},{"send":{"answer":[50,1]}},{"send":{"say":[{"direct":"priya"},{"apology":{"overruled":3}}]}},{"send":{"say":[{"direct":"neil"},{"apology":{"overruled":3}}]}},"go_dancing","sleep",{"send":{"answer":[67,1]}},{"send":{"answer":[70,1]}},{"send":{"say":[{"direct":"rico"},{"apology":{"overruled":4}}]}},{"send":{"say":[{"direct":"carmen"},{"apology":{"overruled":4}}]}},{"send":{"say":[{"direct":"lupe"},{"apology":{"overruled":2}}]}},"go_dancing","sleep",{"send":{"answer":[91,0]}},{"send":{"answer":[94,0]}},{"send":{"say":[{"direct":"stan"},{"apology":{"overruled":5}}]}},{"send":{"say":[{"direct":"gus"},{"apology":{"overruled":5}}]}},"go_dancing","sleep",{"send":{"answer":[111,1]}},{"send":{"answer":[114,0]}},{"send":{"say":[{"direct":"neil"},{"apology":{"overruled":6}}]}},{"send":{"say":[{"direct":"suki"},{"apology":{"overruled":3}}]}},{"send":{"say":[{"direct":"kat"},{"apology":{"overruled":3}}]}},"go_dancing","sleep",{"send":{"answer":[133,2]}},{"send":{"answer":[136,2]}},{"send":{"say":[{"direct":"grace"},{"apology":{"overruled":7}}]}},{"send":{"say":[{"direct":"joy"},{"apology":{"overruled":7}}]}},"go_dancing","sleep",{"send":{"answer":[153,1]}},{"send":{"answer":[156,0]}},{"send":{"say":[{"direct":"carmen"},{"apology":{"overruled":8}}]}},{"send":{"say":[{"direct":"carmen"},{"praise":"carmen"}]}},{"send":{"say":[{"direct":"inez"},{"apology":{"overruled":2}}]}},"go_dancing","sleep",{"send":{"answer":[176,0]}},{"send":{"answer":[179,1]}},{"send":{"say":[{"direct":"priya"},{"apology":{"overruled":6}}]}},{"send":{"say":[{"direct":"suki"},{"apology":{"overruled":6}}]}},{"send":{"say":[{"direct":"kat"},{"apology":{"overruled":6}}]}},"go_dancing","sleep",{"send":{"start_chat":["Everyone",["mei","pearl","dot","bao","hana","walter","rico","carmen","lupe","inez","tito","paco","grace","omar","femi","joy","yusuf","bea","priya","dev"]]}},{"send":{"answer":[198,0]}},{"send":{"answer":[201,1]}},{"send":{"say":[{"direct":"neil"},{"apology":{"overruled":9}}]}},{"send":{"say":[{"direct":"neil"},{"praise":"neil"}]}},"go_dancing"],"first_unread":[[0,209]]}
