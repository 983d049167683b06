{"seed":1,"turns":[{"send":{"start_chat":["Us",["mei","pearl","dot","bao"]]}},{"send":{"start_chat":["Them",["bao","dot","hana","mei"]]}},{"send":{"start_chat":["Them",["mei","pearl","bao","hana"]]}},{"send":{"remove":[4,"dot"]}},{"send":{"start_chat":["Them",["pearl","hana","walter","dot"]]}},"go_dancing","sleep",{"send":{"start_chat":["Them",["mei","walter","bao","pearl"]]}},{"send":{"say":[{"group":4},{"jab":"bao"}]}},{"send":{"put_on":[2,"dot"]}},{"send":{"forward":[0,{"group":4}]}},{"send":{"pin":[6,16]}},"go_dancing","sleep",{"send":{"pin":[4,57]}},{"send":{"unpin":[6,16]}},{"send":{"say":[{"group":2},{"praise":"pearl"}]}},{"send":{"answer":[112,0]}},{"send":{"start_chat":["Them",["hana","mei","pearl","bao"]]}},"go_dancing","sleep",{"send":{"pin":[4,70]}},{"send":{"say":[{"group":6},{"jab":"walter"}]}},{"send":{"start_chat":["Them",["hana","walter","mei","bao"]]}},{"send":{"add":[4,"dot"]}},{"send":{"remove":[4,"hana"]}},"go_dancing","sleep",{"send":{"pin":[4,57]}},{"send":{"pin":[6,155]}},{"send":{"start_chat":["Them",["hana","mei","walter","dot"]]}},{"send":{"start_chat":["Them",["hana","mei","bao","walter"]]}},{"send":{"add":[2,"walter"]}},"go_dancing","sleep",{"send":{"start_chat":["Them",["walter","pearl","hana","mei"]]}},{"send":{"answer":[230,0]}},{"send":{"say":[{"group":6},{"praise":"dot"}]}},{"send":{"forward":[115,{"group":2}]}},{"send":{"add":[4,"pearl"]}},"go_dancing","sleep",{"send":{"say":[{"group":4},{"praise":"dot"}]}},{"send":{"answer":[277,0]}},{"send":{"pin":[6,241]}},{"send":{"say":[{"group":6},{"praise":"hana"}]}},{"send":{"say":[{"direct":"walter"},{"handover":"walter"}]}},"go_dancing","sleep",{"send":{"answer":[311,0]}},{"send":{"unpin":[6,241]}},{"send":{"pin":[2,245]}},{"send":{"remove":[2,"mei"]}},{"send":{"pin":[6,241]}},"go_dancing","sleep",{"send":{"say":[{"group":2},{"praise":"pearl"}]}},{"send":{"answer":[341,0]}},{"send":{"pin":[4,278]}},{"send":{"say":[{"direct":"hana"},{"handover":"hana"}]}},{"send":{"pin":[6,283]}},"go_dancing","sleep",{"send":{"pin":[2,115]}},{"send":{"pin":[2,371]}},{"send":{"say":[{"group":4},{"praise":"mei"}]}},{"send":{"forward":[0,{"group":2}]}},{"send":{"pin":[6,155]}},"go_dancing"],"first_unread":[],"rules":"12a6b382fcb4955f"}
