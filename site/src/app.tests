import test_tabs { css, open_tab }

test "all six figures are drawn" with test_tabs { expect open_tab("/").count(css(".carving")) == 6 }
